# The Bubble Under the Wallpaper

A game in a web page, drawn on a 2D canvas. There's air trapped under fresh wallpaper, and you have
until the paste sets to chase it out. Blisters dodge, split, merge and sigh out at the edges.

Press just behind a blister and drag, with the **thumb** or the wide **scraper**. Air heads for the
brown, damp patches, where the paste is weakest, and can't get past woodwork. Ease off when the tool
glows, or the paper will crease. The **pin** is the last resort. A smooth sheet earns a star, another
for no creases and a third for no pinholes. There are six timed rooms, an attic where the paste
never dries, and an old wing where the air is walled in until you use the **sponge**. Your best scores
are kept in the browser, and each room's button shows its stars and time. If the clock is too tight,
the **Slow paste** switch doubles it.

On a keyboard, the arrows move, Space presses, 1 to 4 pick a tool, S flips Slow paste, and ? shows
the rest.

    stet run --watch                  # serves the page, and prints its address
    stet prove --thorough             # proves the claims
    stet test --thorough --scripts    # needs Node 22.15 or later, and Chromium
    stet release                      # writes the site to site/dist

It's written in Stet, whose pages are experimental. It has only been tried in Chromium.

## Rules that the spec doesn't give

- **Forcing takes a moment to crease:** 0.05 to 0.4 seconds. It makes no crease within seven spots of
  an earlier one. The strain belongs to the sheet, so for a moment it carries over from one blister
  to the next.
- **The pressure that has to beat the paste** is the pressure as a tick begins, though each spot
  that's peeled lowers it a little.
- **The smallest pieces don't survive a split.** A piece of under nine spots, or with 16 units or
  less, empties into the largest piece, even if that's on the other side of the tool.

## The old wing

Five rooms follow the Attic: Porch, Pantry, Landing, Study and Gallery. Each is the same every time,
and has hard paste and one to four dabs of a sponge. The first seven rooms have neither.

- **Hard paste** holds 600 throughout, and the safe pressure is 520. No blister starts on it.
- **A dab** is one press of the sponge, however it's held or dragged. It's made just when the job
  isn't over, one is left, and the spot is paper. It starts the clock, and the last one hands back the
  thumb when it's lifted. It changes no air, crease or pinhole, buys no time and costs no star.
- **A soak** covers all paper within 12 spots of the dab. The paste there, hard or not, is as weak and
  as easy to peel as fresh paste for ten seconds. Over the next five it firms: a fifth of the way
  each second, toward what it would hold at that moment if it had never been dabbed. A later dab
  starts afresh on the spots that it covers. Nothing else weakens paste.
- **Soaked paper is tender** for those ten seconds, and not while it firms. A scraper that bears on a
  blister with any part under it is forcing that blister, whatever its pressure. A thumb isn't.

| Room | Clock | Pins | Dabs | Walled-in blisters | A scripted player takes about |
|-|-|-|-|-|-|
| Porch | 60 s | 2 | 2 | 1 | 7 s |
| Pantry | 65 s | 2 | 1 | 4 | 21 s |
| Landing | 45 s | 1 | 2 | 4 | 18 s |
| Study | 40 s | 1 | 3 | 6 | 26 s |
| Gallery | 45 s | 1 | 3 | 7 | 35 s |

On the wall, hard paste is a white, cracked crust. A soak is blue and rippled, and fades as it firms.
In every room, a damp patch is a faint, streaked brown stain with no outline, where the paste was
brushed on at 42 or less. The stain stays as the sheet dries, since that's still the weakest paste,
and on a sheet that sets over air. On a smooth sheet the stains fade away in a second, and so does the
shading of wetter and drier paste. Hard paste and any soak stay.

## Slow paste

The switch is beside the sound's, and on key S. It's off for a new player, and the browser remembers
it. Every open tab follows it.

- **While it's on, a timed room has twice its usual clock.** The paste is as dry as the share of the
  clock that has gone, at either setting, except that it never gets wetter.
- **Turned on in mid-sheet,** it adds the time at once. The paste stays as dry as it is until the
  longer clock catches up with it.
- **Turned off in mid-sheet,** it leaves that sheet alone, with its doubled clock. The switch shows
  off and is remembered, and the next sheet has the usual clock.
- **Before the first touch,** it acts at once either way.
- **A sheet that's smooth or set stays as it is.** The switch then applies to the next one.
- **A flip isn't a touch.** It doesn't start the clock, changes no air, crease or pinhole, and uses no
  pin or dab.
- **Seconds are still real seconds,** for the hand, for soaks and for scores. Stars and best scores
  are earned alike at either setting, and the Attic never dries.

## Presses

- **Space presses the wall,** and does nothing else, whenever How to play is closed and whatever other
  key is held. The exception is a button that was reached with Tab, which keeps Space until the next
  click or arrow.
- **A double click does one thing.** A press on the wall is ignored if it comes within half a second
  and 20 pixels of a press that made a dab or a pinhole, or of the click that hung the sheet. That goes
  for any tool, and for the mouse, a finger or Space, which presses where the tool is. The pixels are
  the window's, in a straight line. A miss, an ignored press and a sheet that's hung by a key hold
  nothing back.
- **A tool that's already down can't be pressed again,** and the end of such a press doesn't lift it.
- **The verdict's buttons take no press until it has faded in,** 0.8 seconds after the sheet ends. Nor
  does a press that began before then count.

## Small windows

When the page opens or is reloaded, and whenever a sheet is hung, the advice, the whole wall, the four
tools and the seconds left are all in view. That's so in every room at 390 by 664, 375 by 553, 360 by
640, 320 by 568, 768 by 950, 844 by 340 and 667 by 331. To make room, an upright or very short window
has the paste's gauge above the air's, and an upright one shrinks the wall by up to a fifth. If a
window is too short even so, hanging a sheet shows the whole wall.

## The rules that it keeps

The wall is a grid of spots. A blister is a set of spots and a whole number of units of air, and its
pressure comes from how tightly those are packed. The air moves in ticks, a hundred to the second.

One go at a sheet is a job (`Job` in the code). Only hanging a sheet makes one, and the page can
change it only by asking for a tick, a pin, a dab or a flip of Slow paste. A rule below that names
none of those holds for all four, and for any that's added later.

**Proved:**

- **The count.** The units in the blisters, and those counted out by edges and pinholes, always add
  up to what the sheet began with. That figure never changes, and air that's out never comes back.
- **Air stays in its own part of the wall.** No air passes between blisters that are too far apart to
  meet in a tick. A blister, or a group that's near enough to meet, loses air only if it reaches an
  edge or a pinhole itself. So a leak in one place lets out nothing elsewhere.
- **Peeling.** A spot is lifted only if it's paper, and lay beside a blister whose pressure, as the
  tick began, was greater than the paste there, whether ordinary, hard, soaked or firming. There's
  never air under woodwork or on bare wall. Pressure grows with the square of the air to a spot. Left
  alone, ordinary paste grows to five times its wet strength, and hard paste holds 600.
- **Edges.** Paper is an edge just where it has bare wall above, below or to one side. If a tick
  leaves a blister on an edge or a pinhole, the sheet has lost air in that tick.
- **No specks.** Every blister holds more than 16 units, so none is empty, and neither a leak nor a
  split leaves a speck behind.
- **Splitting and merging.** Each blister is in one piece, and no two overlap or touch on any side.
  The step that splits leaves a whole blister alone, and the step that merges joins one to others
  only if it touches one.
- **Creases.** Nothing removes or changes a crease. A tick adds at most one, at the middle of a
  blister that's being forced: it's under the tool, and either it's above the safe pressure, or the
  tool is the scraper and part of the blister is under soaked paper. Forcing strains the paper more on
  every tick, until it creases or there's a crease nearby already. Without forcing, the strain eases.
- **The clock.** It waits for the first touch, and then each tick moves it on by one. A fresh sheet has
  its room's usual clock, or twice that with Slow paste. The paste is as dry as the share of the
  clock that has gone, but turning Slow paste on never makes it wetter. It's fully dry just when the
  time has run out. A job ends just when its air is gone or its paste is dry, and nothing changes
  after that.
- **Slow paste.** A flip changes nothing but the length of the clock. Before the first touch it acts
  either way. After that, turning it on doubles the usual clock of a job that isn't over, and turning
  it off does nothing. Only a tick takes time from a started job, ends it or changes its dryness.
- **Pins.** A pin makes a hole just when the job isn't over, one is left, and the spot is paper with
  no hole. A hole never closes, and a miss changes nothing.
- **Dabs.** A dab is made just when the job isn't over, one is left, and the spot is paper. Those made
  and those left add up to the room's allowance. A dab starts the clock, and changes no air, crease or
  pinhole, nor the time or the dryness. A miss changes nothing.
- **One press.** The page asks for a dab or a pin only as it handles a press. It asks for one at most,
  and for none if the tool is already down. When the tool counts as down is only tested.
- **Soaks.** A dab puts the paste within 12 spots at its wet strength for ten seconds, and leaves the
  rest alone. The soaked paste firms over the next five, and is then as if it had never been dabbed.
  Nothing else weakens paste, and it's never below its wet strength.
- **Stars.** A sheet earns none while air is left. A smooth one earns three, less one for any creases
  and one for any pinholes.
- **Best scores.** Recording a score keeps the better of the old and the new, by stars and then by
  time, and changes no other room's. Its stars are those that a job earned. Its time is only tested.
  Nothing writes to the browser's storage but finishing a sheet or flipping a switch.

**Where the proofs stop:**

- They're about what a job does when it's asked. That the page asks for the right thing is only
  tested: that a key or a click does just what it should, that a hundred ticks take a second, and
  that a finished sheet's score is saved, under its own room, without harming the others. Below ten
  frames a second, the clock does run slow.
- They say where a blister may go, and not that it does go: one that never moved would keep them all.
- Blisters within about three spots of each other count as near enough to meet. What passes between
  them is proved for each step of a tick alone: moving, splitting, merging and venting. The whole tick
  is tested against a plain model.
- They take some geometry on trust, which is only tested: which spots a tool bears on, where a
  blister's middle is, which spot a point is in, and which spots a room's woodwork, cutouts and hard
  paste cover.
- The safe pressure, the spacing of creases, the size of a speck and the length of a tick are
  constants that the claims share with the code. Tests pin them.
- They don't stop the page from putting back an earlier copy of a job, or from saving more than it
  should when a sheet is finished or a switch is flipped.
- They don't show that the game never hangs or panics.

**Checked at run time,** each time that a sheet is hung: that there's paste for every spot, and that
a new job has no pinholes and no specks.

**Only tested:**

- That blisters do move: away from a press, toward weaker paste, and less readily as it dries. That
  a tool can pinch one in two or push two together, and that the pieces share the air by their size.
- That the smallest blister can be swept out from the strongest ordinary paste in any room.
- That soaked paste peels as easily as fresh paste, and that gentle work doesn't cross hard paste.
- That a blister at an opening drains to the end, and that the sighs add up to the air that's
  counted out.
- How soon forcing makes a crease, and which way the crease lies.
- That a fresh sheet has all its air, and that each timed room, and one of the attic's sheets, can be
  finished with three stars. A scripted player does it. In the old wing it follows a plan with the
  thumb and the sponge, and takes a second between strokes and another to change tools. It needs a
  larger share of each room's clock than the last, and over half in the Study and the Gallery. That's
  one plan for each room at three speeds, and a better plan may be quicker.
- That no blister starts on hard paste, and that blind scraper rows don't earn three stars in the
  old wing.
- That the first seven rooms play as they did before it was added, by three recorded strokes in each.
  That with Slow paste off the old wing plays as it did, by one recorded game in each room.
- That the Slow paste switch works by a click and by S, is remembered, and is followed by other tabs,
  that the sheet after it's turned off has the usual clock, and that a slow sheet is scored in real
  seconds.
- That a press of the sponge does make a dab, and that the last hands back the thumb.
- The rules under Presses: Space after a click on each button and after Tab, the limits of a double
  click for each pair of mouse, finger and Space, and the verdict's buttons all through its fade.
- What's in view in each of the small windows, in every room. A phone's own fonts haven't been tried.
- The page: the pointer, touch and keys, letting go of them when the window loses focus or the
  browser takes the pointer away, the clock's pace at different frame rates, the gauges and the
  verdict, that scores are saved and each under its own room, and the fit in windows from 320 by 256.
- The picture, by reading pixels back from the canvas, including that creases stay on the paper, the
  colors of hard paste, soaks and damp patches, and that a soak fades. That stains are faint and have
  no outline, fade from a smooth sheet and stay on one that has set. That the blisters are seen first
  was only judged from pictures of each room.

**Neither:** the sounds. Their code runs in the tests, but nobody has listened to them. Nor has a
person played the old wing, so its clocks are set from the scripted player's times.

## The code

- site/src/rules has the rules, with no vars or views. Start with sheet.stet, and then blister.stet.
  regions.stet never runs: it says what it means for air to stay in its own part of the wall.
- site/src/picture draws. relief.stet domes the blisters, lamp.stet lights them from the side, and
  pixels.stet bends the pattern over them. paste.stet and stains.stet show the state of the paste.
- site/src/play.stet has the state, and the files beside it have the views, the input and the sound.
  clicks.stet tells a double click from a fresh press.

The page uses Stet's look, icons, dialog and shortcuts. The verdict isn't a dialog or a toast, since a
dialog would dim the finished wall and a toast has room for one line and one button. The arrows and
Space aren't shortcuts, since they're held down.
