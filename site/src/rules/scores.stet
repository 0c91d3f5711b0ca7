// The best that the player has done in each room.
import json { Json }
import ./rooms { Room }

pub type Stars = Int where 1 <= it <= 3

pub data Score { stars: Stars, seconds: Size }
Score is Json

// A tidy job beats a quick one.
fn Score.beats(self, other: Score) -> Bool {
  @stars > other.stars or (@stars == other.stars and @seconds < other.seconds)
}

pub data Scores { by_room: Map<Text, Score> = Map() }
Scores is Json

pub fn Scores.best_in(self, room: Room) -> Score? { @by_room.get(room.name) }

pub fn Scores.record(edit self, room: Room, score: Score) {
  claim @by_room.get(room.name) is some(best) and best.stars >= score.stars

  // Nobody loses a star that they've earned.
  claim every name, earlier in old @by_room {
    @by_room.get(name) is some(kept) and kept.stars >= earlier.stars
  }

  if @best_in(room) is some(best) and not score.beats(best) { return }
  @by_room[room.name] = score
}

test "time only decides between scores that have the same stars" {
  var scores = Scores {}
  for (stars, seconds) in [(2, 9), (3, 30), (3, 20), (3, 25), (1, 2)] {
    scores.record(:kitchen, Score { stars, seconds })
  }

  expect scores.best_in(:kitchen) == Score { stars: 3, seconds: 20 }
  expect scores.best_in(:attic) is none
}
