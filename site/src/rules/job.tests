import ./blister { round_blister }
import ./hand { Hand, Tool }
import ./helpers { banded, evenly_pasted, idle, spot }

const middle = Point { x: 50.0, y: 50.0 }

fn new_job(drying_seconds: Int? = 20) -> Job {
  paper = evenly_pasted(paste: 50)
  Job(Sheet(paper, [round_blister(middle, 7.0, paper)]), 2, drying_seconds)
}

fn touch_a_corner(edit job: Job) {
  var events = List<Event>()
  job.tick(Press { center: Point(10.0, 10.0), reach: 5.0 }, edit events)
}

// Sweeps a blade to the right edge, at `speed` spots a tick.
fn sweep(edit job: Job, speed: F64) {
  var events = List<Event>(), x = 35.0
  while x < 100.0 {
    blade = Press { center: Point(x, 50.0), reach: 7.0, across: Point(0.0, 1.0), half_width: 30.0 }
    job.tick(blade, edit events)
    x += speed
  }
}

test "the paste doesn't start to dry until the first touch" {
  var job = new_job()
  idle(edit job, 5)
  expect job.stage == :waiting and job.seconds_left() == 20
  touch_a_corner(edit job)
  idle(edit job, 5)
  expect job.seconds_left() == 15 and job.sheet.paper.dryness == 250
}

test "air that's left when the paste sets earns nothing, and can't be pricked" {
  var job = new_job()
  touch_a_corner(edit job)
  idle(edit job, 25)
  expect job.stage == :set and job.seconds_left() == 0 and job.stars() == 0
  expect not job.prick(middle)
}

test "paste with no drying time stays wet" {
  var job = new_job(drying_seconds: none)
  touch_a_corner(edit job)
  idle(edit job, 5)
  expect job.sheet.paper.dryness == 0 and job.seconds_left() is none
}

test "a steady stroke on wet paste earns three stars" {
  var job = new_job()
  sweep(edit job, 0.45)
  idle(edit job, 1)
  expect job.stage == :smooth and job.stars() == 3
}

test "the same stroke creases the paper once the paste is nearly dry" {
  var job = new_job()
  touch_a_corner(edit job)
  idle(edit job, 16)
  sweep(edit job, 0.45)
  expect not job.wear.creases.is_empty()
}

test "a wild stroke creases even wet paper" {
  var job = new_job()
  sweep(edit job, 1.5)
  expect not job.wear.creases.is_empty()
}

test "pins run out, a miss off the paper is free, and a pinhole costs a star" {
  var job = new_job()
  expect not job.prick(Point(1.0, 1.0)) and job.pins_left() == 2 and job.stage == :waiting
  expect job.prick(Point(20.0, 20.0)) and job.prick(middle)
  expect not job.prick(Point(30.0, 30.0)) and job.pins_left() == 0
  idle(edit job, 3)
  expect job.stage == :smooth and job.stars() == 2
}

test "just putting a thumb on a wet blister does no harm" {
  paper = evenly_pasted(paste: 50)
  var job = Job(Sheet(paper, [round_blister(middle, each(3.5, 7.0, 14.0), paper)]), 0, 60)
  var events = List<Event>()
  thumb = Hand { position: Point(each(50.0, 52.3), 50.0), holder: :space }
  for _ in 0..100 { job.tick(thumb.press(), edit events) }
  expect job.wear.creases.is_empty()
}

test "a smooth sheet with a crease and a pinhole earns one star" {
  var job = new_job()
  sweep(edit job, 1.5)
  for center in job.sheet.blisters.map(blister => blister.center()) { expect job.prick(center) }
  idle(edit job, 3)
  expect job.stage == :smooth and job.stars() == 1
}

const mid_band = Point { x: 65.0, y: 50.0 }

// The blister has 312 units of air.
fn walled_in_job() -> Job {
  paper = evenly_pasted(layout: banded)
  Job(Sheet(paper, [round_blister(Point(42.0, 50.0), 7.0, paper)]), 0, 60, dabs: 2)
}

test "dabs run out, a miss off the paper is free, and a dab starts the clock" {
  var job = walled_in_job()
  expect not job.dab(Point(3.0, 50.0)) and not job.dab(Point(97.0, 50.0))
  expect job.dabs_left() == 2 and job.stage == :waiting
  expect job.dab(mid_band) and job.dabs_left() == 1 and job.stage == :working
  expect job.dab(mid_band) and not job.dab(middle) and job.dabs_left() == 0
}

test "a soak firms by the job's clock" {
  var job = walled_in_job()
  touch_a_corner(edit job)
  idle(edit job, 3)
  expect job.dab(mid_band)
  for (seconds, paste) in [(0, 40), (10, 40), (1, 152), (4, 600)] {
    idle(edit job, seconds)
    expect job.sheet.paper.paste_at(spot(65, 50)) == paste
  }
}

test "a late dab buys no time, and the sponge does nothing once the paste has set" {
  var job = walled_in_job()
  touch_a_corner(edit job)
  idle(edit job, 55)
  expect job.dab(middle)
  idle(edit job, 6)
  expect job.stage == :set and job.sheet.paper.ticks == 6000 and job.stars() == 0
  expect not job.dab(middle) and job.dabs_left() == 1
}

// Keeps a tool just behind the blister, and draws back if it tightens. Returns the brightest glow.
fn nudge_right(edit job: Job, tool: Tool, speed: F64, ticks: Int) -> F64 {
  var hand = Hand { tool, facing: 0.0, holder: :space }, events = List<Event>(), glow = 0.0
  hand.position = job.sheet.blisters[0].center().minus(Point(11.0, 0.0))
  for _ in 0..ticks {
    blister = job.sheet.blisters.first() else break
    step = if blister.pressure() > 450 { -speed } else { speed }
    hand.position = Point(min(hand.position.x + step, blister.center().x - 2.0), blister.center().y)
    press = hand.press() else panic("the hand is down")
    job.tick(press, edit events)
    glow = max(glow, job.danger_from(press))
  }

  glow
}

test "gentle work with the thumb never gets a blister onto hard paste" {
  var job = walled_in_job()
  for _ in 0..12 { _ = nudge_right(edit job, :thumb, 0.1, 500) }
  columns = job.sheet.blisters.flat_map(blister => blister.spots.keys().map(at => at % 100))
  expect columns.max() == 59 and job.stage == :set and job.sheet.trapped_air() == 312
}

test "after one dab, the thumb chases a blister through hard paste for three stars" {
  var job = walled_in_job()
  expect job.dab(mid_band)
  expect nudge_right(edit job, :thumb, 0.15, 800) < 1.0
  expect job.stars() == 3
}

test "on a blister under soaked paper, the gentlest scraper glows and creases, and a thumb doesn't" {
  (tool, glow, creases) = each((Tool.scraper, 1.0, 1), (Tool.thumb, 0.0, 0))
  var job = walled_in_job()
  expect job.dab(mid_band)
  _ = nudge_right(edit job, :thumb, 0.15, 150)
  expect nudge_right(edit job, tool, each(0.0, 0.01), 100) == glow
    and job.wear.creases.size == creases
}

// It has been going for this many seconds, on a usual clock of 60.
fn job_after(seconds: Int, is_slow: Bool) -> Job {
  var job = walled_in_job()
  job.set_slow(is_slow)
  expect job.dab(Point(80.0, 20.0))
  idle(edit job, seconds)
  job
}

fn left_and_paste(job: Job) -> (Int?, Int) {
  (job.seconds_left(), job.sheet.paper.paste_at(spot(20, 20)))
}

test "slow paste dries over twice the time, and then sets with no stars" {
  var job = job_after(0, true)
  for (seconds, left, paste) in [(0, 120, 40), (30, 90, 80), (30, 60, 120), (59, 1, 198)] {
    idle(edit job, seconds)
    expect left_and_paste(job) == (some(left), paste) and job.stage == :working
  }

  idle(edit job, 2)
  expect job.stage == :set and job.sheet.paper.ticks == 12_000 and job.stars() == 0
}

test "a soak in slow paste still lasts ten seconds, and firms over five" {
  var job = job_after(5, true), events = List<Event>()
  expect job.dab(mid_band)
  for (ticks, paste) in [(500, 40), (1500, 40), (1501, 41), (1750, 320), (2000, 600)] {
    while job.sheet.paper.ticks < ticks { job.tick(none, edit events) }
    expect job.sheet.paper.paste_at(spot(65, 50)) == paste
  }
}

test "turning slow paste on adds the time at once, and the paste waits for the longer clock" {
  var job = job_after(30, false)
  job.set_slow(true)
  for (seconds, left, paste) in [(0, 90, 120), (30, 60, 120), (30, 30, 160)] {
    idle(edit job, seconds)
    expect left_and_paste(job) == (some(left), paste)
  }
}

test "turning slow paste off leaves a started sheet alone, even if the usual clock has run out" {
  (seconds, left, paste) = each((0, 120, 40), (30, 90, 80), (60, 60, 120), (90, 30, 160))
  var job = job_after(seconds, true)
  job.set_slow(false)
  expect left_and_paste(job) == (some(left), paste) and job == job_after(seconds, true)
}

test "a sheet that was given slow paste in mid-sheet keeps it when it's turned off again" {
  var job = job_after(30, false)
  job.set_slow(true)
  idle(edit job, 10)
  job.set_slow(false)
  expect left_and_paste(job) == (some(80), 120)
  idle(edit job, 50)
  expect left_and_paste(job) == (some(30), 160)
}

test "slow paste doesn't bring back a sheet that has set" {
  var job = job_after(60, false)
  job.set_slow(true)
  expect job == job_after(60, false) and job.stage == :set
}

test "turning slow paste off doesn't spoil a sheet that was smoothed after the usual clock" {
  var job = new_job()
  job.set_slow(true)
  touch_a_corner(edit job)
  idle(edit job, 25)
  expect job.prick(middle)
  idle(edit job, 3)
  job.set_slow(false)
  expect job.stars() == 2 and job.seconds_taken() == 26
}

type Pause = Int where 0 <= it <= 150
type Pauses = List<Pause> where it.size <= 8

// The usual clock is two seconds. The model keeps the greatest share of a clock that it has seen.
test "the clock agrees with a plain model, whenever slow paste is flipped" (pauses: Pauses) {
  var job = new_job(drying_seconds: 2), events = List<Event>()
  var ticks = 0, limit = 200, dryness = 0
  expect job.prick(Point(10.0, 10.0))
  for index, pause in pauses {
    is_slow = index % 2 == 1
    job.set_slow(is_slow)
    if is_slow and ticks < limit { limit = 400 }
    for step in 0..=pause {
      if step > 0 { job.tick(none, edit events) }
      if step > 0 and ticks < limit { ticks += 1 }
      dryness = if ticks >= limit { 1000 } else { max(dryness, 1000 * ticks / limit) }
      expect (job.sheet.paper.ticks, job.sheet.paper.dryness, job.is_over())
        == (ticks, dryness, ticks >= limit)
    }
  }
}
