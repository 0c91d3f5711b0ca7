# Reviews

## 2027-01-09, at 874a311

One small bug was found. No air was lost or made, no score was lost, and nothing panicked.

### The bug

**Space doesn't press on a page that has just been opened.**

- Input: open the page and click nothing. Press 2, hold Space, and then hold the right arrow for two
  seconds as well.
- Right answer: the scraper presses and the clock starts. README.md says "Space presses", and How to
  play says "hold Space to press". The same keys after R give 312 units out by edges, and 58 s left.
- What it did: it pressed nothing for the whole stroke, and showed 1,104 units trapped and 60 s left.
  Likewise, pressing 3, hovering on the big blister and pressing Space makes no pinhole. Space works
  if an arrow or R has been pressed first.

### For the owner to decide

1. **Turning Slow paste off late loses the sheet, with no warning and no way back.** README.md gives
   the rule, but it's easy to do by accident. Both of these were seen 37 s into the Ballroom, with
   33 s left:
   - The switch had been turned on by a click. Space, meant as a press, turned it off, and the paste
     set.
   - The game was paused under How to play, and S was pressed twice in another tab. The paused sheet
     set, though the switch ended up on.
2. **Turning Slow paste on in mid-sheet doesn't make the paste wetter,** as README.md's open question
   says. Turned on 30 s into the Box room, it gives 90 s left with the paste still "Tacky". So someone
   who asks for help late gets the time, but works in paste that's twice as dry as the ticket says.
3. **A double click does two things.** With the sponge it spends both of the Porch's dabs on one
   spot. On "Next: Nursery", the second click can land on the new sheet and start its clock.
4. **The verdict's buttons work before they can be seen.** A press on the wall a tenth of a second
   after the last air left hit "Hang it again", so the verdict never showed. The score was saved.
5. **Under ten frames a second, the clock runs slow.** With the processor slowed six times, the
   Ballroom counted 7 s in 10 real ones, and scores are timed by that clock. At four times it kept time.

### What was tried

- The built page in Chromium, by mouse, keys and touch, on a desktop and three phone sizes: whole
  games, both kinds of flip, Caps Lock and Ctrl with S, the help, reloading, a better and a worse score
  from two tabs, and pictures of four rooms. The stains went from a smooth sheet.
- On the rules alone, 720 random games over all twelve rooms, with pins, dabs and flips. The count,
  the peeling rule and the ban on specks held at every tick.
- 10,000 sheets in the Attic, which all began with all their air.
- The gap that forcing takes a moment to crease: over 400 styles of tap and jab, with both tools. None
  got the Porch's blister over hard paste without a crease. A thumb held still on or beside a blister,
  in 750 places, made no crease.
- Not tried: the sounds, any other browser, and a real phone.

## 2027-01-09, a second review, at 4e6c5b6

This one looked where the first didn't, and found no new bug. The code hasn't changed since, so the
first review's bug and its five questions still stand.

### For the owner to decide

1. **On a phone, the first sheet's clock is off the screen.** In a 390 by 664 window, a page that has
   just been opened ends at the air's bar, and "60 s left" is 30 pixels below it. The first touch
   starts a clock that the player hasn't seen. It was also off at 375 by 553, 360 by 640, 844 by 340
   and 768 by 950, and in view at 412 by 785.
2. **On a phone, picking a room leaves its advice off the screen.** Scroll down and tap Gallery: the
   wall comes into view, and "Two frames and a hard edge, with a dab for each" is above the top. That
   was so at all eight sizes tried, apart from a tablet on its side. At 844 by 340 and 667 by 331, the
   tools' names are above the top too. After "Next: Nursery" on an upright phone, the advice was in view.
3. **Space doesn't press in two more cases.** Click How to play, close it by a click outside, hover
   on a blister with the pin and press Space: How to play opens again. And with Shift held, Space
   makes no pinhole even when the wall has the focus.
4. **The wall blinks as a sheet is hung.** After R in the Gallery, it showed flat, with no blisters,
   stains or lamplight, for 50 to 70 ms. It did so all three times.
5. **One unreadable score hides them all, with no message.** With a good Gallery score saved beside a
   Study score of no stars, the next finished sheet saved a list that had neither. The old text was
   kept under "scores.unread". It took editing by hand, and no way was found for the page to write it.

### What was tried

- **Sound,** by measuring the built page's output in Chromium. It plays, never clipped (0.81 at most,
  in a fast stroke that creased), dies away after the chime, and is silent through a muted game.
- **Storage** that's blocked, full, cut short, or has an unknown room or a bad Slow paste value. The
  game and the switch went on working, a full store gave a warning, and the unknown room's score was kept.
- **Leaving and coming back** by the Back button, while another tab turned on Slow paste and set a
  score. The sheet was kept, and the page picked up both.
- **Keys under How to play:** 2, S, R and M change nothing behind it, and the arrows scroll it.
  Shortcuts go by the letter, so the S key does nothing on a Russian layout.
- **Sixty sheets hung in a row,** through every room. The Box room was then the same in every pixel,
  and memory had grown by about 5 MB. In forced colors the bars vanish, but their figures stay.
- **The rules as JavaScript,** which is what a player runs, though the gate runs their tests natively.
  The 54 tests of hanging, rooms, jobs and sheets passed, with the same recorded games.
- **On the rules alone:**
  - A pin in about 5,000 places on the blisters of ten rooms, in wet paste and nearly dry. Every
    blister drained to the end.
  - Every room left alone after a first touch, until it set or for 140 s. No air left, split or merged.
  - A soak that firms with a blister partly in the band. A pin still drains it, and a scraper frees it.
  - Hard paste without the sponge, in the Study and the Gallery, by 576 styles of jab, and by a search
    that picked the best of 60 jabs each time in the Porch and the Study. None crossed without a crease.
  - The same 216 strokes in drying paste, with the pointer read from 100 down to 10 times a second.
    26 creased at 100 and 34 at 10, so a slow device is a little harsher. None did at the arrows' speed.
- Not tried: listening to the sounds, any other browser, a real phone and a screen reader.
