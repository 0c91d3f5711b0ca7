# The Bubble Under the Wallpaper

A game in a web page, drawn on a 2D canvas. There's air trapped under fresh wallpaper, and you have
until the paste sets to chase it out. Blisters dodge, split, merge and sigh out at the edges.

Press just behind a blister and drag, with the **thumb** or the wide **scraper**. Air heads for the
dark, damp patches, where the paste is weakest, and can't get past woodwork. Ease off when the tool
glows, or the paper will crease. The **pin** is the last resort. A smooth sheet earns a star, another
for no creases and a third for no pinholes. There are six timed rooms, and an attic where the paste
never dries. Your best scores are kept in the browser.

On a keyboard, the arrows move, Space presses, 1, 2 and 3 pick a tool, and ? shows the rest.

    stet run --watch                  # serves the page, and prints its address
    stet prove --thorough             # proves the claims
    stet test --thorough --scripts    # needs Node 22.15 or later, and Chromium
    stet release                      # writes the site to site/dist

It's written in Stet, whose pages are experimental. It has only been tried in Chromium.

## The rules that it keeps

The wall is a grid of spots. A blister is a set of spots and a whole number of units of air, and its
pressure comes from how tightly those are packed. The air moves in ticks, a hundred to the second.

**Proved,** for every call that returns:

- The units in the blisters, and those counted out by edges and pinholes, always add up to what the
  sheet began with. Moving, splitting and merging neither make nor lose one.
- A tick loses air only if a blister is on an edge or a pinhole, or one step from it. Venting takes
  air only from a blister that covers such a spot. Working out which spots are edges is only tested.
- A spot is lifted only if it lay beside a blister whose pressure, as the tick began, was greater
  than the paste there. Drying never weakens paste. The formulas for pressure and for how fast the
  paste strengthens are only tested.
- No tick or pin removes or changes a crease. A new one appears only while a tool is pressing and
  some blister is above the safe pressure.
- A sheet has no more pinholes than it had pins. It earns no star while air is left, and three only
  with no crease and all the air out by the edges. Recording a score never takes a star away.

**Only tested:**

- That blisters do move: away from a press, toward weaker paste, and less readily as it dries. That
  they split when pinched and merge when they touch, and that forcing one does crease the paper.
- That each timed room, and one of the attic's sheets, can be finished with three stars. A scripted
  player does it.
- The page: the pointer, touch and keys, the gauges and the verdict, saved scores, the fit on small
  screens, and the picture, by reading pixels back from the canvas.

**Neither:** the sounds. Their code runs in the tests, but nobody has listened to them.

## The code

- site/src/rules has the rules, with no vars or views. Start with sheet.stet, and then blister.stet.
- site/src/picture draws. relief.stet domes the blisters, lamp.stet lights them from the side, and
  pixels.stet bends the pattern over them.
- site/src/play.stet has the state, and the files beside it have the views, the input and the sound.

The page uses Stet's look, icons, dialog and shortcuts. The verdict isn't a dialog or a toast, since a
dialog would dim the finished wall and a toast has room for one line and one button. The arrows and
Space aren't shortcuts, since they're held down.
