// The best that the player has done in each room.
import json { Json }
import ./rooms { Room }

pub type Stars = Int where 1 <= it <= 3

pub data Score { stars: Stars, seconds: Size }
Score is Json

// A tidy job beats a quick one.
fn Score.beats(self, other: Score) -> Bool {
  @stars > other.stars or (@stars == other.stars and @seconds < other.seconds)
}

spec fn is_no_worse(score: Score, other: Score) -> Bool {
  score.stars >= other.stars and (score.stars > other.stars or score.seconds <= other.seconds)
}

pub data Scores { by_room: Map<Text, Score> = Map() }
Scores is Json

pub fn Scores.best_in(self, room: Room) -> Score? { @by_room.get(room.name) }

pub fn Scores.record(edit self, room: Room, score: Score) {
  // A room's best is the better of the two, and no other room's changes. So nobody loses a star.
  claim @by_room.get(room.name) is some(best)
    and is_no_worse(best, score)
    and match (old @by_room).get(room.name) {
      some(earlier) => is_no_worse(best, earlier) and (best == score or best == earlier)
      none => best == score
    }

  claim every name: Text {
    name == room.name or @by_room.get(name) == (old @by_room).get(name)
  }

  if @best_in(room) is some(best) and not score.beats(best) { return }
  @by_room[room.name] = score
}

test "time only decides between scores that have the same stars" {
  var scores = Scores {}
  for (stars, seconds) in [(2, 9), (3, 30), (3, 20), (3, 25), (1, 2)] {
    scores.record(:kitchen, Score { stars, seconds })
  }

  expect scores.best_in(:kitchen) == Score { stars: 3, seconds: 20 }
  expect scores.best_in(:attic) is none
}
