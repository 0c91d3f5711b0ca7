// The picture of one sheet, which is drawn again for each frame.
import browser
import ../rules/blister { Blister }
import ../rules/grid { side }
import ../rules/hand { Hand }
import ../rules/job { Job }
import ../rules/paper { Layout, Paper }
import ../rules/rooms { Room, layout_of }
import ../rules/sheet { Event, Sheet }
import ./decor { decorate }
import ./lamp { Lighting }
import ./marks { draw_marks, draw_warning }
import ./paste { draw_hard_paste, draw_soaked }
import ./pen { Pen }
import ./pixels { Prints, pixels_across }
import ./relief { Relief }
import ./sighs { Sighs }
import ./stains { with_stains }
import ./tools { draw_hand }

// The relief takes this many frames to come to rest after the air has.
const settling_frames = 30

// How long the stains take to fade from a smooth sheet.
const fading_seconds = 1.0

pub type Scene {
  pen: Pen,
  layout: Layout,
  prints: Prints,
  image: ImageData,
  relief: Relief,
  lighting: Lighting,
  sighs: Sighs,
  fade: F64 = 0.0,
  last_blisters: List<Blister> = [],
  last_dryness: Int = 0,
  last_dab_count: Int = 0,
  last_ticks: Int = 0,
  still_frames: Int = 0,
}

pub fn Scene.new(pen: Pen, room: Room, paper: Paper) -> Scene {
  // Everything is drawn in spots, as the rules measure it.
  scale = pixels_across / side
  pen.set_transform(scale, 0, 0, scale, 0, 0)
  decorate(pen, room)

  layout = layout_of(room)
  soaked = if room.dabs > 0 { soaked_print(pen, layout) } else { List<u8>() }
  draw_hard_paste(pen, layout)
  image = snapshot(pen)
  clean = pixels.with_grain(image.data.list())
  dry = with_stains(clean, paper)
  Scene {
    pen,
    layout,
    prints: Prints { dry, clean, soaked },
    image,
    relief: Relief(),
    lighting: Lighting(),
    sighs: Sighs(),
  }
}

fn snapshot(pen: Pen) -> ImageData { pen.get_image_data(0, 0, pixels_across, pixels_across) }

// Leaves the canvas as it was.
fn soaked_print(pen: Pen, layout: Layout) -> List<u8> {
  before = snapshot(pen)
  draw_soaked(pen, layout)
  soaked = pixels.with_grain(snapshot(pen).data.list())
  pen.put_image_data(before, 0, 0)
  soaked
}

pub fn Scene.advance(edit self, seconds: F64, events: [Event], is_smooth: Bool) {
  if is_smooth { @fade = min(@fade + seconds / fading_seconds, 1.0) }
  @sighs.drift(seconds)
  for event in events {
    if event is :sigh(at, units) { @sighs.add(at, units) }
  }
}

pub fn Scene.draw(edit self, job: Job, hand: Hand?) {
  @relight(job.sheet)
  @pen.put_image_data(@image, 0, 0)
  draw_marks(@pen, job, @layout)
  if hand?.press() is some(press) { draw_warning(@pen, press, job.danger_from(press)) }
  if hand is some(shown) { draw_hand(@pen, shown) }
  @sighs.draw(@pen)
}

// This is most of a frame's work, so it's skipped while the sheet is still. A soak fades by the
// clock, even while slow paste keeps the dryness from changing.
fn Scene.relight(edit self, sheet: Sheet) {
  if sheet.blisters != @last_blisters
      or sheet.paper.dryness != @last_dryness
      or sheet.paper.dabs.size != @last_dab_count
      or (@last_dab_count > 0 and sheet.paper.ticks != @last_ticks) {
    @last_blisters = sheet.blisters
    @last_dryness = sheet.paper.dryness
    @last_dab_count = sheet.paper.dabs.size
    @last_ticks = sheet.paper.ticks
    @still_frames = 0
  }

  if @still_frames >= settling_frames and @fade == @lighting.fade { return }
  @still_frames += 1
  @relief.follow(sheet.blisters)
  @lighting.shine(@relief.heights, sheet.paper, fade: @fade)
  @image.data.update((edit bytes) => pixels.repaint(edit bytes, @prints, @lighting))
}
