# Reviews

## 2027-01-09, at 874a311

One small bug was found. No air was lost or made, no score was lost, and nothing panicked.

### The bug

**Space doesn't press on a page that has just been opened.**

- Input: open the page and click nothing. Press 2, hold Space, and then hold the right arrow for two
  seconds as well.
- Right answer: the scraper presses and the clock starts. README.md says "Space presses", and How to
  play says "hold Space to press". The same keys after R give 312 units out by edges, and 58 s left.
- What it did: it pressed nothing for the whole stroke, and showed 1,104 units trapped and 60 s left.
  Likewise, pressing 3, hovering on the big blister and pressing Space makes no pinhole. Space works
  if an arrow or R has been pressed first.

### For the owner to decide

1. **Turning Slow paste off late loses the sheet, with no warning and no way back.** README.md gives
   the rule, but it's easy to do by accident. Both of these were seen 37 s into the Ballroom, with
   33 s left:
   - The switch had been turned on by a click. Space, meant as a press, turned it off, and the paste
     set.
   - The game was paused under How to play, and S was pressed twice in another tab. The paused sheet
     set, though the switch ended up on.
2. **Turning Slow paste on in mid-sheet doesn't make the paste wetter,** as README.md's open question
   says. Turned on 30 s into the Box room, it gives 90 s left with the paste still "Tacky". So someone
   who asks for help late gets the time, but works in paste that's twice as dry as the ticket says.
3. **A double click does two things.** With the sponge it spends both of the Porch's dabs on one
   spot. On "Next: Nursery", the second click can land on the new sheet and start its clock.
4. **The verdict's buttons work before they can be seen.** A press on the wall a tenth of a second
   after the last air left hit "Hang it again", so the verdict never showed. The score was saved.
5. **Under ten frames a second, the clock runs slow.** With the processor slowed six times, the
   Ballroom counted 7 s in 10 real ones, and scores are timed by that clock. At four times it kept time.

### What was tried

- The built page in Chromium, by mouse, keys and touch, on a desktop and three phone sizes: whole
  games, both kinds of flip, Caps Lock and Ctrl with S, the help, reloading, a better and a worse score
  from two tabs, and pictures of four rooms. The stains went from a smooth sheet.
- On the rules alone, 720 random games over all twelve rooms, with pins, dabs and flips. The count,
  the peeling rule and the ban on specks held at every tick.
- 10,000 sheets in the Attic, which all began with all their air.
- The gap that forcing takes a moment to crease: over 400 styles of tap and jab, with both tools. None
  got the Porch's blister over hard paste without a crease. A thumb held still on or beside a blister,
  in 750 places, made no crease.
- Not tried: the sounds, any other browser, and a real phone.
