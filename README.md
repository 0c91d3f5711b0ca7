# The Bubble Under the Wallpaper

This is a game in a web page. There's air trapped under fresh wallpaper, and you have until the paste
sets to chase it out. Blisters dodge your thumb, split, merge and sigh out at the edges.

It's drawn on a 2D canvas and written in Stet, whose pages are experimental.

## Your first blister

You need Stet, and Node 22.15 or later. Run this in the project's folder, and open the address that it
prints.

    stet run

The page opens in the Box room, with three blisters. Its gauges read "1,104 of 1,104 units trapped"
and "Wet paste, 60 s left". Keep the mouse off the wall, so that your hand starts in the middle.

1. Press 2 to pick up the scraper.
2. Hold Space to press it down.
3. With Space still down, hold the right arrow for two seconds.

The scraper drives the right-hand blister out at the paper's edge. The gauges then read as follows,
and the clock goes on running.

    792 of 1,104 units trapped
    Out by edges 312 · by pinholes 0
    Wet paste, 58 s left
    No creases

## How to play

Press just behind a blister and drag it to a bare edge, with the **thumb** or the wide **scraper**.
Air heads for the brown, damp patches, and can't get past woodwork. Ease off when the tool glows, or
the paper will crease. The **pin** is the last resort. In the old wing the air is walled in by white,
hard paste, which a dab of the **sponge** softens. If the clock is too tight, turn on **Slow paste**,
which is the switch beside the sound's.

You can play with a mouse, a finger or the keys. The arrows move your hand, Space presses, and 1 to 4
pick a tool. R hangs the sheet again, S flips Slow paste, M flips the sound, and ? opens How to play.

You can pick any room at any time. Each is the same every time, apart from the Attic. The last five
are the old wing, and only they have hard paste.

| Room | Clock | Pins | Dabs | Walled-in blisters | A scripted player takes about |
|-|-|-|-|-|-|
| Box room | 60 s | 2 | | | |
| Nursery | 60 s | 2 | | | |
| Hallway | 45 s | 2 | | | |
| Kitchen | 55 s | 2 | | | |
| Ballroom | 35 s | 1 | | | |
| Library | 45 s | 1 | | | |
| Attic | never dries | 5 | | | |
| Porch | 60 s | 2 | 2 | 1 | 7 s |
| Pantry | 65 s | 2 | 1 | 4 | 21 s |
| Landing | 45 s | 1 | 2 | 4 | 18 s |
| Study | 40 s | 1 | 3 | 6 | 26 s |
| Gallery | 45 s | 1 | 3 | 7 | 35 s |

## The rules, and how each is checked

The wall is a grid of 100 by 100 *spots*. A blister is a set of spots and a whole number of units of
air. Time passes in *ticks*, a hundred to the second. One go at a sheet is a *job*. Only hanging a
sheet makes one, and the page can change it only by asking for a tick, a pin, a dab or a flip of Slow
paste. A proved rule that names none of those holds for all four, and for any that's added later.

These commands check the proofs and run the tests. The tests need Chromium, and take about ten minutes.

    stet prove --thorough
    stet test --thorough --scripts

### The air

These rules are proved.

- The units in the blisters, and those counted out by edges and pinholes, always add up to what the
  sheet began with. That figure never changes, and air that's out never comes back.
- No air passes between blisters that are too far apart to meet in a tick. A blister, or a group
  that's near enough to meet, loses air only if it reaches an edge or a pinhole itself.
- A spot is lifted only if it's paper, and lay beside a blister whose pressure, as the tick began, was
  greater than the paste there. Pressure grows with the square of the air to a spot. There's never air
  under woodwork or on bare wall.
- Paper is an edge just where it has bare wall above, below or to one side. If a tick leaves a blister
  on an edge or a pinhole, the sheet has lost air in that tick.
- Every blister holds more than 16 units, so neither a leak nor a split leaves a speck behind.
- Each blister is in one piece, and no two overlap or touch on any side. The step that splits leaves a
  whole blister alone, and the step that merges joins one to others only if it touches one.

These are only tested.

- Blisters move away from a press, toward weaker paste, and less readily as it dries. Each spot that's
  peeled lowers the pressure a little.
- A tool can pinch a blister in two or push two together, and the pieces share the air by their size.
  A piece of under nine spots, or one that would be a speck, empties into the largest piece, even if
  that's on the other side of the tool.
- A blister at an opening drains to the end, and the sighs add up to the air that's counted out.
- The smallest blister can be swept out from the strongest ordinary paste in any room.

### The clock and Slow paste

These rules are proved.

- The clock waits for the first touch, and then each tick moves it on by one. A fresh sheet has its
  room's usual clock, or twice that with Slow paste.
- The paste is as dry as the share of the clock that has gone, except that it never gets wetter. It's
  fully dry just when the time has run out.
- A job ends just when its air is gone or its paste is dry, and nothing changes it after that. Only a
  tick takes time from a started job, ends it or changes its dryness.
- A flip of Slow paste changes nothing but the length of the clock. Before the first touch, it acts at
  once either way. In mid-sheet, turning it on adds the time at once, and the paste waits for the
  longer clock to catch up. Turning it off then leaves that sheet its doubled clock.

These are only tested.

- Slow paste is off for a new player. The browser remembers the switch, every open tab follows it, and
  the next sheet has the clock that it shows.
- Seconds are real seconds at either setting, for the hand, for soaks and for scores, and stars and
  best scores are earned alike.
- The clock keeps its pace at different frame rates, and waits while the tab is hidden or How to play
  is open.

### Paste, pins and the sponge

These rules are proved.

- Left alone, ordinary paste grows to five times its wet strength, and hard paste holds 600
  throughout. Only a dab weakens paste, and never to below its wet strength.
- A pin makes a hole just when the job isn't over, one is left, and the spot is paper with no hole. A
  hole never closes, and a miss changes nothing.
- A dab is made just when the job isn't over, one is left, and the spot is paper. Those made and those
  left add up to the room's allowance. A dab starts the clock, and changes no air, crease or pinhole,
  nor the time or the dryness. A miss changes nothing.
- A dab soaks the paste within 12 spots, hard or not, and leaves the rest alone. That paste has its
  wet strength for ten seconds. Over the next five it firms, a fifth of the way each second, toward
  what it would hold if it had never been dabbed. A later dab starts afresh on the spots that it covers.

These are only tested.

- Soaked paste peels as easily as fresh paste.
- No blister starts on hard paste, and gentle work doesn't get one across it.

### Creases

A blister is being *forced* if it's under the tool and above the safe pressure of 520. Soaked paper is
tender until it starts to firm, so a scraper also forces any blister that's even partly under it.

These rules are proved.

- Nothing removes or changes a crease. A tick adds at most one, at the middle of a blister that's
  being forced.
- Forcing strains the paper more on every tick, until it creases or there's a crease nearby already.
  Without forcing, the strain eases. It belongs to the sheet, so for a moment it carries over from one
  blister to the next.

It's only tested that forcing takes 0.05 to 0.4 seconds to make a crease, that the crease lies along
the tool, and that none is made within seven spots of another.

### Stars and scores

These rules are proved.

- A sheet earns no stars while air is left. A smooth one earns three, less one for any creases and one
  for any pinholes.
- Recording a score keeps the better of the old and the new, by stars and then by time, and changes no
  other room's. Its stars are those that a job earned.
- Nothing writes to the browser's storage but finishing a sheet or flipping a switch.

These are only tested.

- A smooth sheet's score is saved in the browser, with the right time, under its own room and without
  harming the others. Each room's button shows its best stars and time.
- A fresh sheet has all its air, and a scripted player can earn three stars in each timed room and on
  one of the Attic's sheets. In the old wing it follows one plan for each room at three speeds, with
  the thumb and the sponge, and takes a second between strokes and another to change tools. It needs a
  larger share of each room's clock than the last, and over half in the Study and the Gallery. A better
  plan may be quicker, but blind scraper rows don't earn three stars there.
- The same strokes on the same sheet move the same air, so saved times can be compared with new ones.
  That's checked by recorded strokes in each room.

### Presses

It's proved that the page asks for a dab or a pin only as it handles a press. It asks for one at most,
and for none if the tool is already down.

The rest is only tested, including when the tool counts as down.

- A press of the sponge or the pin makes one dab or hole, however it's held or dragged. The last of
  either hands back the thumb when it's lifted, and so does a fresh sheet. A right click presses nothing.
- A press ends when it's let go, the tool is changed, How to play opens, the window loses the focus or
  the browser takes the pointer away. One that Space is holding also ends if the mouse leaves the wall.
- A tool that's already down can't be pressed again, and the end of such a press doesn't lift it.
- Space presses the wall, and does nothing else, whenever How to play is closed and whatever other key
  is held. The exception is a button that was reached with Tab, which keeps Space until the next click
  or arrow.
- A double click does one thing. A press on the wall is ignored if it comes within half a second and 20
  pixels of a press that made a dab or a pinhole, or of the click that hung the sheet. That goes for
  any tool, and for the mouse, a finger or Space, which presses where the tool is. The pixels are the
  window's, in a straight line. A miss, an ignored press and a sheet that's hung by a key hold nothing
  back.
- The verdict's buttons take no press until it has faded in, 0.8 seconds after the sheet ends. Nor does
  a press that began before then count.
- A shortcut works once however long it's held, and none works while How to play is open.

### What the page shows

All of this is only tested, and the picture by reading pixels back from the canvas.

- The gauges and the verdict show the job's figures, and creases stay on the paper.
- Hard paste is a white, cracked crust. A soak is blue and rippled, and fades as it firms.
- A damp patch is a faint, streaked brown stain with no outline, where the paste was brushed on at 42
  or less. The stain stays as the sheet dries, since that's still the weakest paste, and on a sheet
  that sets over air. On a smooth sheet the stains fade away in a second, and so does the shading of
  wetter and drier paste. Hard paste and any soak stay.
- The page fits windows from 320 by 256 upward.
- When the page opens or is reloaded, and whenever a sheet is hung, the advice, the whole wall, the
  four tools and the seconds left are all in view. That's so in every room at 390 by 664, 375 by 553,
  360 by 640, 320 by 568, 768 by 950, 844 by 340 and 667 by 331. To make room, an upright or very short
  window has the paste's gauge above the air's, and an upright one shrinks the wall by up to a fifth.
  If a window is too short even so, hanging a sheet shows the whole wall.

### Where the proofs stop

- They're about what a job does when it's asked. It's only tested that the page asks for the right
  thing, and that a hundred ticks take a second.
- They say where a blister may go, and not that it does go. One that never moved would keep them all.
- Blisters within about three spots of each other count as near enough to meet. What passes between
  them is proved for each step of a tick alone: moving, splitting, merging and venting. The whole tick
  is tested against a plain model.
- They take some geometry on trust, which is only tested: which spots a tool bears on, where a
  blister's middle is, which spot a point is in, and which spots a room's woodwork, cutouts and hard
  paste cover.
- The safe pressure, the spacing of creases, the size of a speck and the length of a tick are constants
  that the claims share with the code. Tests pin them.
- They don't stop the page from putting back an earlier copy of a job, or from saving more than it
  should when a sheet is finished or a switch is flipped.
- They don't show that the game never hangs or panics.
- Each time that a sheet is hung, the page checks that there's paste for every spot, and that the new
  job has no pinholes and no specks. That isn't proved.

## Known limits

- The wall blinks as a sheet is hung. For 50 to 70 ms it shows flat, with no blisters, stains or
  lamplight.
- One unreadable score hides the rest, with no message, and the next smooth sheet saves a list without
  them. The old text is kept in the browser under "scores.unread". It has only been seen after the
  scores were edited by hand.
- Under ten frames a second the clock runs slow, and scores are timed by that clock.
- The rule for double clicks covers only the wall. Hanging a sheet can scroll another button under the
  pointer, so at 390 by 664, scrolled to the bottom, a double click on Hallway also picks up the pin.
- The game has only been tried in Chromium, and not on a real phone or with a screen reader.
- The sounds' code runs in the tests, but nobody has listened to them. Nor has a person played the old
  wing, so its clocks are set from the scripted player's times. That blisters catch the eye before
  stains do was only judged from pictures of each room.

## The code

`stet run --watch` serves the page afresh as you edit, and `stet release` writes the site to site/dist.

- site/src/rules has the rules, with no vars or views. Start with sheet.stet, and then blister.stet.
  job.stet joins a sheet to its clock, in paste_clock.stet, and its creases, in forcing.stet.
  regions.stet never runs: it says what it means for air to stay in its own part of the wall.
- site/src/picture draws. relief.stet domes the blisters, lamp.stet lights them from the side, and
  pixels.stet bends the pattern over them. paste.stet and damp.stet show the state of the paste.
- site/src/play.stet has the game in progress, and presses.stet follows a press from start to finish.
  clicks.stet tells a double click from a fresh press. The files beside them have the views, the other
  keys and the sound.
- Tests sit beside the code that they check. Those of site/style.css are in layout.tests, and those of
  the Slow paste switch are in slow_paste.tests.

The page uses Stet's look, icons, dialog and shortcuts. The verdict isn't a dialog or a toast, since a
dialog would dim the finished wall and a toast has room for one line and one button. The arrows and
Space aren't shortcuts, since they're held down.
