# Telescope Star Spikes

Try a cardboard mask for a telescope before you cut it. The page shows the rings and spikes that an
opening forms round a star, and whether a faint companion could be seen among them.

1. **Describe the telescope:** its diameter, and its own secondary mirror and struts, which stay
   put.
2. **Paint the opening** as clear, blocked or partly shaded, from a pattern or a blank card. Strokes
   can be mirrored, and repeated round the middle. All of that is on the card and turns with it,
   including the Four struts and Three struts patterns.
3. **Place the companion** by dragging it, or type its separation, direction and faintness.
4. **Turn the mask** to the rotation with the least glare, and see how much light it sacrifices.
5. **Keep** up to eight masks to compare, and **print** a full-size template on A4 or Letter, or
   download it as SVG. The page warns of pieces that would fall out. The printed side faces the sky,
   and has a dial: turn the recommended number to the north.

It has no server, and saves your masks in the browser. It's written in Stet, whose pages are
experimental, and it has only been tried in Chromium.

    stet run --watch      # serves it at http://127.0.0.1:8080, with Node 22.15 or later
    stet test             # runs the tests, many of which need Chromium
    stet test --scripts   # also checks the built site's print, pixels, focus, history and load
    stet prove            # proves the claims
    stet release          # writes the site to site/dist

## The rules, and how they're checked

The proofs are about what the page works out, whenever that work finishes. Three things are only
tested, for every rule below: that what you enter reaches that work, that the optics are right, and
that the answers are shown and printed as they were worked out.

**Each mask gets its own figures and picture.** It's proved that a mask that's written out to be
saved or studied reads back cell for cell, and that reusing earlier work never changes a figure or a
picture. That they're for the telescope that you entered is only tested. So is that the template
never names a rotation for an earlier mask, telescope or companion.

**The secondary and struts never turn with the card, and never get into the mask.** This is only
tested: against a slow sum over the true shapes with the card turned on the sky, and by reading back
the drawings, the template, the kept masks and Undo.

**The image's total light matches what the opening lets through.** This is checked on every call: an
image whose sum is off by more than a part in a billion is never shown. It's proved that no picture
gets past that check, and that the figures given with it are the two that were compared. That the
transform passes the check, that it's right, and that both sums are, is only tested, against a sum
of every cell's wave and against Airy's rings. The total is that of the whole transform, of which a
picture shows the middle. The light that a secondary or a strut throws past the transform's edge is
worked out from the areas that they cover, and counted in it.

**Compared masks share one brightness scale.** It's proved that a picture's scale depends on the
exposure alone, and that in any two pictures with the same exposure, the pixel with more red, green
or blue light is never drawn darker in that color. How much light a pixel has is only tested, and
that includes counting every mask's light against the same unmasked star. So is how bright that
light is drawn, and that the comparison, its legend and the large picture get the same exposure.

**The recommended rotation has the least glare of those that pass light.** For a companion that
isn't too far out, it's proved that:

- Every whole degree from 0 to 179 is measured, or to 359 with 1 or 3 struts.
- If any of them passes light, the one of those that measures the least glare is recommended. A tie
  goes to the smallest turn.
- A mask that's shown at its best is pictured at that rotation.
- An all-clear mask is the exception. It's measured and pictured at 0°, with no recommendation.

The measurements themselves are only tested, and so is whether a companion is too far out. With no
secondary and no struts, glare is within 1% of a slow sum of waves in the cases tried. The errors
with them are below.

**With no struts, an opening that the card leaves unchanged has Airy's glare,** at every rotation
and throughout the reach. This is only tested, to within 3% of his formula.

**A round hole that the telescope leaves uncovered gets the verdict of a telescope of its size,** as
nearly as its cells make it round. This is only tested: for holes of 5 cells' radius and more, out
to 12 λ/D, the companion's margin is within 15% of Airy's. Farther out, the steps round a hole throw
light of their own, as they would in the card.

**The verdict follows from those measurements.** Where light gets through, it's proved that a
companion is called lost just when it measures fainter than its glare, or measures nothing at all.
Otherwise it's called clear just when it measures at least three times its glare.

**The template reproduces the painted cells exactly.** It's proved that:

- It's made from the painted cells, flipped left for right and otherwise unchanged.
- Its rectangles cover every cell, each only in the cell's own shade, and each shade's path lists
  just that shade's rectangles.
- There's a cut wherever two shades meet, and nowhere else.
- The sheets cover the whole card and no part of it twice. None is empty, runs past the card, or
  shows more than 190 by 220 mm of it.
- Sheets join up when they're laid out by their row and column numbers.

The rest is only tested: writing the cuts and the file as SVG, the inks, the arrow, the size, and
where it all lands on paper. For that, test/paper.mjs prints the built site to PDF on A4 and Letter,
for five telescopes, and reads back every cell, cut and tick, the arrow, the trim lines and how
strongly they're inked. It reads the downloaded file in the same way. Chromium rounds a sheet's
edges to a quarter of a millimeter, and a printer can still shrink a page, so each sheet has a
100 mm bar to measure.

**With any number on the dial toward north, the arrow points that many degrees from north through
east.** This is only tested, by reading back where each number and tick is drawn, and by following a
hole in the print onto the sky at all 360 rotations. It's proved that the dial's numbers are 10, 20
and so on to 350, or 30, 60 and so on to 330 for a telescope under 100 mm. That they don't touch,
and that no cut reaches them, is only tested.

**Print never prints before the rotation is known.** This is only tested: test/printing.mjs holds up
the built site's workers, takes steps at random, and reads the sheets at the moment of each print.

**While the browser has room, each of the last 100 changes to the mask can be undone,** cell for
cell and in order, across reloads and tabs. "Other rules" has the few exceptions. It's proved that:

- A mask that's put in the history comes out cell for cell.
- A change loses no earlier step until that's more than 100 back, and leaves nothing to redo. Undo
  and Redo each go one step, and lose none.
- When a tab catches up with the others, Undo starts from the mask that's on the opening. If the
  saved history is at that mask too, the tab gets all of its steps.
- When a history is cut short, just its farthest steps go.

The rest is only tested: that a tab catches up before each step, writing the history and reading it
back, noticing damage, and finding how much of it fits.

**Saving the history never costs the mask, the observation or a kept mask its own save.** This is
only tested, in a browser whose storage is really full.

It's also proved that no cell that's wholly outside the telescope's rim is ever open. And stepping
the companion round the star never changes its separation, nor does a step in or out ever go the
other way. Which arrow key takes which step is only tested.

Everything else is only tested, including the painting tools and their symmetry, loose pieces,
specks on a turned card, the number fields and saving in the browser.

## How wide the spot is

Glare and the companion's own light are both measured over a spot as wide as the companion's image.
λ/D always means the telescope's own, at 550 nm.

**The spot is as wide as the image of a round hole with the opening's area.** So a hole of half the
diameter gets 2 λ/D. Film counts as open, and the telescope's struts are left out. Whatever the
secondary hides is left out too, and its own area counts as open by the square of the share of its
edge that's open. So with no mask the spot is one λ/D, also behind a secondary or struts.

The rule is exact for a round hole, and only a guide for other shapes:

- The spot is always round, and the same at every rotation. The hexagon gets 1.1 λ/D and Cat's eye
  1.4, though a slot's image is long and narrow.
- A grating, a thin ring or several holes form a core that's narrower than the spot, so the
  companion measures fainter than its core is. Bahtinov gets 1.5 λ/D for a core of 1, which takes
  about two fifths off its margin. But several holes also form a patch of fringes that's wider than
  the spot.
- Film at the edge widens an image a little, and so does a strut across a small hole. The spot
  follows neither, so Soft edge gets 1 λ/D.

## The telescope's secondary and struts

- The secondary is a whole 0 to 50% of the diameter. There are 0 to 4 struts, evenly spaced, from
  0.2 to 5 mm thick, each straight from the middle to the rim. Earlier saves have neither.
- They never turn with the card, and never get into the mask. The template, the kept masks and Undo
  hold just what's painted, and a piece that rests on them is still loose.
- Light passes only where neither card nor telescope blocks it, so each rotation has its own light
  and its own companion's brightness. Shares of the light and the brightness scale are counted
  against this telescope with no mask.
- The comparison and the print dialog give the light at the recommended rotation, or else at 0°. The
  dialog leaves it out until it's been worked out.
- With 1 or 3 struts, rotations go to 359°. With an even count, one past 179° drops by 180°.
- A rotation that lets no light through is never recommended, and is gray on the chart. Less than a
  millionth of a cell counts as no light.
- The recommendation is the least glare, even where a strut then leaves only a sliver of light.
- An all-clear mask has nothing to turn. Its picture and figures are those at 0°, and it gets no
  recommended rotation.
- The secondary, the number of struts and their direction are rounded to whole numbers, as the
  diameter is. A tab of an earlier build forgets them if it saves the observation.

These errors were measured against a slow sum over the true shapes: square cells, a round rim and
secondary, and straight struts. There were 4,800 cases, over the eight patterns that pass light and
800 random telescopes. About half had the companion across a strut, and a third were at the least
glare.

| Figure | At most this much too low | Or too high |
|-|-|-|
| Glare, out to 12 λ/D | 1.1% | 1.6% |
| Glare, from 12 to 24 λ/D | 2.8% | 3.4% |
| Glare, from 24 to 40 λ/D | 5.1% | 2.9% |
| The companion's own light | 1.2% | 0.1% |
| A share of the light | 0.04 of a point | 0.05 of a point |

The pictures are rougher far out, where a thin strut's spike may be drawn a quarter too dim.

## The dial, and which way the card faces

- The printed side faces the sky, and the instruction names the number to turn to the north. With no
  rotation to recommend, it says only which way the print faces.
- Until the rotation is known, the dialog and the sheets say that it's still being worked out. Print
  then waits, and prints once however often it's pressed, unless the dialog is closed first. If the
  work fails, it prints with no rotation. The browser's own menu can't be made to wait, so its
  sheets may still have those words.
- **The template is the mirror image of the opening,** left for right. The opening is painted as
  it's seen from inside the telescope, and the print is on the card's other side. So the card that's
  mounted has each cell just where it was painted, and where the glare was worked out for.
- The dial is in the card's border: in the preview, on the sheets and in the download, whether or
  not there's a rotation to recommend. It has a tick at every degree, a longer one at every fifth,
  and a number at every tenth, or every thirtieth for a telescope under 100 mm.
- The arrow stands for 0, and the numbers rise counterclockwise as printed. Each is upright when
  it's at the top. They're black on the card's gray, since white means a hole.
- No cut ever reaches the dial, and each sheet fits its page at full size. Where sheets meet, a
  number or the arrow may be split between them.

## Other rules

- Film is held by card or film, and card only by card. So each piece of card that reaches the rim
  only through film counts as one that would fall out. Card and film that fall out together are one.
- A turned card has no specks on the opening that weren't painted.
- A pattern replaces the mask without asking, and Undo brings it back. Undo and Redo cover 100 steps
  between them, outlast a reload, and are shared by every tab.
- If the browser is short of room, the saved history gives way, its farthest steps first. A tab
  keeps those steps until it's reloaded, or another tab changes the mask.
- A history is dropped, and nothing else is, if it's damaged or a tab of an earlier build has
  changed the mask since.
- A reload drops a name or a stroke that isn't finished, and a browser that's killed can lose its
  last minute of saves. A browser has no lock on its storage, so if two tabs change the mask within
  a tenth of a second, one of those changes may be lost.
- In the number fields, a comma is a decimal point, so "1,000" is 1. An entry that's empty or isn't
  a number is turned down as one that's out of range is, and the last good value comes back.
- The opening and the sky have a focus ring only while the keyboard is in use.
- A removed mask can be put back for ten seconds. If the shelf has filled up by then, the offer
  stays until it's taken or dismissed.
- A drag that the browser interrupts, as when a finger scrolls past the chart, changes nothing.
- A share of the light is shown to a tenth of a percent, and a tie goes to the even tenth.

## Limits

- **The comparison shows no sign of catching up.** While a change is being worked out, it and the
  panels go on showing the last answer. That lasts about a tenth of a second on a desktop, or half a
  second for a full comparison. A Newtonian takes a quarter of a second and one to two seconds, and
  the thickest struts on the smallest telescope take up to half a second and two to four seconds.
  Meanwhile the large picture's legend and ruler are already the new ones.
- **A reload ends Put back.** The removed mask is then gone, unless Undo still reaches it.
- **A strut of odd width from the middle lies half a cell off,** so Mirror widens it by a cell, and
  a repeat leaves opposite struts a cell out of line. Even widths are exact.
- **"Little difference" can cover about a factor of two** in the companion's margin, since the glare
  and the companion's own light may each vary by half. The chart shows the real range.

## What the model takes for granted

- The optics are perfect and the air is still, so the figures are a best case. Use them to compare
  masks.
- **Everything that's painted turns together,** and is printed together. The secondary and struts
  that are entered stay put, and the print dialog and the sheets say what they are wherever they
  name a rotation. If none are entered, a rotation holds if the telescope has no secondary and no
  struts, or if they're painted on the mask and the tube turns with it.
- The secondary is round and centered, and it and the struts are flat, in the card's own plane.
- The opening is 128 cells across. Wherever the mask is open out to the rim, glare goes by the
  telescope's round rim, and the last cell's shade goes on to meet it. The template keeps its cells,
  and **steps left on the card's rim can change far glare by a quarter or more.** Cut just outside
  them to avoid that.
- Shares of the light and the pictures go by the cells, staircase and all. A share is counted
  against no mask with the same staircase, so it's never over 100%.
- A shaded cell dims light without bending it, as a good filter does.
- White light is an even mix from 445 to 655 nm. Glare is its mean, five nanometers at a time, at
  the spot's center and at six points on its edge. A companion is clear at three times its glare,
  and lost below one. The pictures use only seven colors, so far out they show beads where the sky
  has a smooth streak.
- The companion can be no farther out than 40 λ/D. For glare each cell is a square. The pictures
  take it as a point, or as four with a secondary or struts, so there they draw a cut edge's light
  up to 45% too bright.
- In the panels and the comparison, north is up and east is left, and the mask is seen from inside
  the telescope. The template shows the side that faces the sky. A half turn gives the same star
  image, so rotations stop at 179° unless there are 1 or 3 struts.

## The code

In site/src, `rules/` has the optics, the painting, the history and the template as plain functions,
with their claims. `state/` has what the page remembers, and runs `rules/darkroom` as Wasm in
workers. `rules/shadow` finds what the rim, the secondary and the struts cover of the card, and
`rules/opening` takes their waves away to measure the glare. `views/` draws it. The page tests are
beside app.stet. The scripts in test/ run on Node, and start Chromium themselves, without its
sandbox if they're run as root.

It uses Stet's look, icons, dialog, toasts, tooltips and shortcuts. Three parts that might have
fitted were left:

- **extra/undo,** because its steps are private, so they can't be saved or shared between tabs.
- **extra/zoomable,** because a drag here paints or moves the companion, and a closer view of the
  star has to be worked out again, not enlarged.
- **extra/data_table,** because the comparison is a gallery of large pictures, and there's no table.
