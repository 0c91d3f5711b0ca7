// The rooms of the house, and what's awkward about each.
import ./grid { Area, side }
import ./paper { Layout }

pub table Room | title: Str | drying_seconds: Int? | pins: Size | dabs: Size {
  box_room     | "Box room" | 60                   | 2          | 0
  nursery      | "Nursery"  | 60                   | 2          | 0
  hallway      | "Hallway"  | 45                   | 2          | 0
  kitchen      | "Kitchen"  | 55                   | 2          | 0
  ballroom     | "Ballroom" | 35                   | 1          | 0
  library      | "Library"  | 45                   | 1          | 0
  attic        | "Attic"    | none                 | 5          | 0
  porch        | "Porch"    | 60                   | 2          | 2
  pantry       | "Pantry"   | 65                   | 2          | 1
  landing      | "Landing"  | 45                   | 1          | 2
  study        | "Study"    | 40                   | 1          | 3
  gallery      | "Gallery"  | 45                   | 1          | 3
}

pub fn Room.next(self) -> Room? { Room.all.get(Int(self) + 1) }

pub table advice_for(room: Room) -> Str {
  :box_room => "Press just behind a blister, and chase it to any edge of the paper."
  :nursery  => "A rash of small ones. The scraper rounds up several at a stroke."
  :hallway  => "Woodwork seals the paper. Head for the open side, or the gap round the switch."
  :kitchen  => "A hot pipe has dried a pale band of paste. Go through the damp gap, or go gently."
  :ballroom => "A monster, and paste that dries fast. The bigger the blister, the slower you must go."
  :library  => "Paneled on every side. The only way out is round the light switch."
  :attic    => "It's so damp up here that the paste never dries, and no two sheets are alike."
  :porch    => "The white band is hard paste. Dab it with the sponge, and thumb the blister through."
  :pantry   => "Four blisters and one dab. Gather them all by the band before you soak it."
  :landing  => "One dab for the stairs, and one for the rail above. Leave nothing behind."
  :study    => "The only way out is round the switch. A dab on the cross opens several panels."
  :gallery  => "Two frames and a hard edge, with a dab for each. There's no time to spare."
}

const picture_rail = Area { left: 0, top: 0, right: side, bottom: 6 }
const skirting = Area { left: 0, top: 90, right: side, bottom: side }
const left_frame = Area { left: 0, top: 0, right: 7, bottom: side }
const right_frame = Area { left: 93, top: 0, right: side, bottom: side }

fn switch_at(left: Int, top: Int) -> Area { Area { left, top, right: left + 13, bottom: top + 13 } }

pub table layout_of(room: Room) -> Layout {
  :box_room or :attic => Layout {}
  :nursery            => Layout { woodwork: [skirting] }
  :hallway            => Layout { woodwork: [left_frame, picture_rail, skirting], cutouts: [switch_at(16, 36)] }
  :kitchen            => Layout { woodwork: [left_frame, picture_rail, skirting] }
  :ballroom           => Layout { woodwork: [picture_rail, skirting] }
  :library            => Layout { woodwork: paneling, cutouts: [switch_at(44, 42)] }
  :porch              => porch
  :pantry             => pantry
  :landing            => landing
  :study              => study
  :gallery            => gallery
}

const paneling: List<Area> = [left_frame, right_frame, picture_rail, skirting]

fn band(left: Int, top: Int, right: Int, bottom: Int) -> Area { Area { left, top, right, bottom } }

const porch = Layout {
  woodwork: [left_frame, picture_rail, skirting],
  hard_paste: [band(60, 0, 70, side), band(0, 72, 24, side)],
}

// Two shelves, and a band that cuts off the floor.
const pantry = Layout {
  woodwork: [left_frame, right_frame, picture_rail],
  hard_paste: [band(0, 32, 34, 40), band(66, 32, side, 40), band(0, 77, side, 87)],
}

// A rail across the top, and a flight of stairs below it.
const landing = Layout {
  woodwork: [left_frame, right_frame, skirting],
  hard_paste: [
    band(0, 12, side, 21), band(0, 72, 32, 81), band(23, 56, 32, 81), band(23, 56, 68, 65),
    band(59, 42, 68, 65), band(59, 42, side, 51),
  ],
}

// A cross that makes four panels, and a collar round the switch.
const study = Layout {
  woodwork: paneling,
  cutouts: [switch_at(78, 75)],
  hard_paste: [band(41, 0, 47, side), band(0, 37, side, 43), band(69, 66, side, side)],
}

// Two picture frames, and a band along the only edge.
const gallery = Layout {
  woodwork: [right_frame, picture_rail, skirting],
  hard_paste: frame(52, 6, 93, 46) + frame(34, 56, 80, 90) + [band(0, 0, 14, side)],
}

fn frame(left: Int, top: Int, right: Int, bottom: Int) -> List<Area> {
  width = 8
  [
    band(left, top, right, top + width),
    band(left, bottom - width, right, bottom),
    band(left, top, left + width, bottom),
    band(right - width, top, right, bottom),
  ]
}

// Where the wall is warm, and the paste has a head start.
pub fn warm_patches_in(room: Room) -> List<Area> {
  if room != :kitchen { return [] }
  [
    Area { left: 62, top: 0, right: 68, bottom: 30 },
    Area { left: 62, top: 66, right: 68, bottom: side },
  ]
}

// Each blister's x, y and radius. The attic's are scattered afresh for each sheet.
pub fn blisters_in(room: Room) -> List<(Int, Int, Int)>? {
  match room {
    :box_room => [(36, 38, 10), (70, 60, 7), (38, 73, 5)]
    :nursery => [
      (24, 22, 4), (46, 19, 5), (72, 24, 4), (33, 40, 5), (56, 38, 4), (78, 47, 5),
      (21, 60, 4), (47, 58, 6), (68, 70, 4), (36, 77, 4),
    ]
    :hallway => [(46, 24, 7), (72, 38, 6), (52, 56, 8), (28, 72, 6), (76, 74, 4)]
    :kitchen => [(24, 26, 6), (44, 46, 8), (24, 62, 5), (46, 74, 5), (80, 22, 4)]
    :ballroom => [(50, 48, 21), (34, 15, 4), (68, 16, 4), (32, 80, 4), (70, 80, 5)]
    :library => [(26, 25, 7), (72, 24, 5), (76, 58, 6), (50, 75, 5), (24, 62, 6)]
    :attic => none
    :porch => [(36, 24, 7), (82, 74, 4)]
    :pantry => [(22, 19, 5), (78, 19, 4), (20, 55, 4), (80, 56, 5)]
    :landing => [(46, 78, 5), (80, 70, 5), (18, 44, 5), (78, 31, 4)]
    :study => [(16, 14, 4), (84, 26, 4), (62, 14, 3), (14, 80, 4), (14, 52, 3), (80, 55, 4)]
    :gallery => [
      (68, 22, 4), (78, 31, 3), (50, 73, 4), (64, 73, 4), (30, 17, 5), (24, 76, 4), (87, 80, 3),
    ]
  }
}
