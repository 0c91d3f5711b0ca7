import ../rules/blister { Blister, round_blister }
import ../rules/grid { Point }
import ../rules/helpers { evenly_pasted }
import ./relief { Relief }

fn lit(frames: [List<Blister>], paper: Paper) -> Lighting {
  var relief = Relief(), lighting = Lighting(paper)
  for blisters in frames {
    for _ in 0..15 {
      relief.follow(blisters)
      lighting.shine(relief.heights, paper)
    }
  }

  lighting
}

fn glow_at(lighting: Lighting, x: Int, y: Int) -> Glow {
  lighting.glows[(y * samples_across + x) * samples_a_spot]
}

test "a blister is bright on the lamp's side, and throws a shadow past its other side" {
  paper = evenly_pasted()
  flat = lit([[]], paper)
  bumpy = lit([[round_blister(Point(30.0, 60.0), 10.0, paper)]], paper)
  expect glow_at(bumpy, 23, 60).light > glow_at(flat, 23, 60).light + 0.15
  expect glow_at(bumpy, 41, 61).light < glow_at(flat, 41, 61).light - 0.15
  expect glow_at(bumpy, 60, 30) == glow_at(flat, 60, 30)
}

test "paper that has lost its air lies flat, and then needs no repainting" {
  paper = evenly_pasted()
  lighting = lit([[round_blister(Point(30.0, 60.0), 10.0, paper)], []], paper)
  expect glow_at(lighting, 30, 60).lift <= 0.02 and not lighting.is_changed.has(true)
}

test "weak paste shows no darker once the damp has faded" {
  (weak, strong) = (evenly_pasted(30), evenly_pasted(60))
  var over_weak = lit([[]], weak), over_strong = lit([[]], strong)
  over_weak.shine(Relief().heights, weak, fade: 1.0)
  over_strong.shine(Relief().heights, strong, fade: 1.0)
  expect glow_at(over_weak, 50, 50) == glow_at(over_strong, 50, 50)
}

test "weak paste shows darker until it dries" {
  var weak = evenly_pasted(30), strong = evenly_pasted(60)
  expect glow_at(lit([[]], weak), 50, 50).light < glow_at(lit([[]], strong), 50, 50).light - 0.1
  weak.dry_to(fully_dry)
  strong.dry_to(fully_dry)
  expect glow_at(lit([[]], weak), 50, 50) == glow_at(lit([[]], strong), 50, 50)
}
