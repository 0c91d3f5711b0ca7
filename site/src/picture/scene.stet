// The picture of one sheet, which is drawn again for each frame.
import browser
import ../rules/blister { Blister }
import ../rules/grid { side }
import ../rules/hand { Hand }
import ../rules/job { Job }
import ../rules/paper { Layout, Paper }
import ../rules/rooms { Room, layout_of }
import ../rules/sheet { Event, Sheet }
import ./damp { stain_depths_in, with_stains }
import ./decor { decorate }
import ./lamp { Lighting }
import ./marks { draw_marks, draw_warning }
import ./paste { draw_hard_paste, draw_soaked }
import ./pen { Pen }
import ./pixels { Prints, pixels_across }
import ./relief { Relief, sample_count }
import ./sighs { Sighs }
import ./tools { draw_hand }

// The relief takes this many frames to come to rest after the air has.
const settling_frames = 30

// How long the damp takes to fade from a smooth sheet.
const fading_seconds = 1.0

// All that the lighting shows of a paper that can change. A soak fades by the clock, even while
// slow paste keeps the dryness from changing, so the time counts once there's been a dab.
data PasteState { dryness: Int = 0, dab_count: Int = 0, soak_clock: Int = 0 }

fn state_of(paper: Paper) -> PasteState {
  soak_clock = if paper.dabs.is_empty() { 0 } else { paper.ticks }
  PasteState { dryness: paper.dryness, dab_count: paper.dabs.size, soak_clock }
}

pub type Scene {
  pen: Pen,
  layout: Layout,
  prints: Prints,
  stain_depths: List<F64>,
  image: ImageData,
  relief: Relief,
  lighting: Lighting,
  sighs: Sighs,
  // This is 0 while the damp shows in full, and 1 when it has gone.
  fade: F64 = 0.0,
  lit_blisters: List<Blister> = [],
  lit_paste: PasteState = PasteState {},
  still_frames: Int = 0,
}

pub fn Scene.new(pen: Pen, room: Room, paper: Paper) -> Scene {
  // Everything is drawn in spots, as the rules measure it.
  scale = pixels_across / side
  pen.set_transform(scale, 0, 0, scale, 0, 0)
  decorate(pen, room)

  layout = layout_of(room)
  soaked = if room.dabs > 0 { soaked_print(pen, layout) } else { List<u8>() }
  draw_hard_paste(pen, layout)
  image = snapshot(pen)
  clean = pixels.with_grain(image.data.list())
  stain_depths = stain_depths_in(paper)
  stained = with_stains(clean, paper, stain_depths)
  Scene {
    pen,
    layout,
    prints: Prints { stained, clean, soaked },
    stain_depths,
    image,
    relief: Relief(),
    lighting: Lighting(paper),
    sighs: Sighs(),
  }
}

fn snapshot(pen: Pen) -> ImageData { pen.get_image_data(0, 0, pixels_across, pixels_across) }

// Leaves the canvas as it was.
fn soaked_print(pen: Pen, layout: Layout) -> List<u8> {
  before = snapshot(pen)
  draw_soaked(pen, layout)
  soaked = pixels.with_grain(snapshot(pen).data.list())
  pen.put_image_data(before, 0, 0)
  soaked
}

pub fn Scene.advance(edit self, seconds: F64, events: [Event], job: Job) {
  is_fading = job.stage == :smooth and @fade < 1.0
  if is_fading { @fade = min(@fade + seconds / fading_seconds, 1.0) }
  @relight(job.sheet, is_fading)
  @sighs.drift(seconds)
  for event in events {
    if event is :sigh(at, units) { @sighs.add(at, units) }
  }
}

pub fn Scene.draw(edit self, job: Job, hand: Hand?) {
  @pen.put_image_data(@image, 0, 0)
  draw_marks(@pen, job, @layout)
  if hand?.press() is some(press) { draw_warning(@pen, press, job.danger_from(press)) }
  if hand is some(shown) { draw_hand(@pen, shown) }
  @sighs.draw(@pen)
}

// This is most of a frame's work, so it's skipped while the sheet is still.
fn Scene.relight(edit self, sheet: Sheet, is_fading: Bool) {
  paste = state_of(sheet.paper)
  if sheet.blisters != @lit_blisters or paste != @lit_paste {
    @lit_blisters = sheet.blisters
    @lit_paste = paste
    @still_frames = 0
  }

  if @still_frames >= settling_frames and not is_fading { return }
  @still_frames += 1
  @relief.follow(sheet.blisters)
  @lighting.shine(@relief.heights, sheet.paper, fade: @fade)
  if is_fading { @repaint(@changed_or_stained()) } else { @repaint(@lighting.is_changed) }
}

// A fading stain needs repainting, whether or not its light has changed.
fn Scene.changed_or_stained(self) -> List<Bool> {
  List.filled_by(sample_count, at => @lighting.is_changed[at] or @stain_depths[at] > 0.0)
}

fn Scene.repaint(self, is_stale: [Bool]) {
  @image.data.update(
    (edit bytes) => pixels.repaint(edit bytes, @prints, @lighting.glows, is_stale, @fade)
  )
}
