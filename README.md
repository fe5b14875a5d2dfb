# Telescope Star Spikes

This page lets you try a cardboard mask for a telescope before you cut it. Every edge of a
telescope's opening bends starlight into rings and spikes, which can hide a faint companion beside a
bright star. A mask can sweep that light aside. You paint one, and the page shows the star's image,
finds the best way to turn the mask, says how much light it sacrifices, and prints a full-size
template.

Three terms come up throughout:

- **The opening** is what you paint, on a grid that's 128 cells across.
- **Glare** is the bright star's light on the spot of sky where the companion is. The companion's
  margin, such as 14×, is how many times as bright as its glare it is.
- **λ/D** is the light's wavelength over the telescope's diameter, which is about the width of a
  star's image. Here it's always the whole telescope's, at 550 nm, so at 200 mm it's 0.57″.

## Try it

You need Stet, and Node 22.15 or later. Run this, and open http://127.0.0.1:8080.

    stet run --watch

With nothing saved, the page has a hexagonal mask on a 200 mm telescope. The companion is 6″ away
toward 60°, and 10 magnitudes fainter than the star.

1. Look under "Turn the mask". At 0° a spike lies across the companion, which is "Lost in the
   glare".
2. Press **Turn to 145°**. The companion is now "Clear of the glare", at 14×, and the mask
   sacrifices 18.7% of the light.
3. Press **Print template**, and then **Print**. The template takes two sheets of A4 or Letter, or
   you can download it as SVG.
4. Tape the sheets together, glue them to card, and cut along the black lines. Mount the card with
   its printed side to the sky, and turn 145 on its dial to the north.

For a mask of your own, first enter your telescope's diameter, secondary mirror and struts. Drag the
companion into place, or type where it is and how faint. Then choose a pattern or a blank card, and
paint it clear, blocked or partly shaded. Strokes can be mirrored, and repeated round the middle.
Press **Keep** to compare the mask with others.

The page has no server, and saves your work in the browser. Stet's pages are experimental, and this
one has only been tried in Chromium.

## What's proved, and what's only tested

The proofs are about what the page works out, whenever that work finishes. Three things are only
tested for every rule: that what you enter reaches that work, that the optics are right, and that
the answers are shown and printed as they were worked out. So is any rule that isn't called proved
here.

**The recommended rotation has the least glare of those that pass light.** For a companion that
isn't too far out, the four numbered rules under "Turning the mask" are proved. The measurements
themselves are only tested, and so is whether a companion is too far out.

**The verdict follows from those measurements.** Where light gets through, it's proved that a
companion is called lost just when it measures fainter than its glare, or measures nothing at all.
Otherwise it's called clear just when it measures at least three times its glare. Between the two,
it's on the edge.

**The image's total light matches what the opening lets through.** This is checked on every call,
and an image whose sum is off by more than a part in a billion is never shown. It's proved that no
picture gets past that check, and that the figures given with it are the two that were compared.
That the transform passes the check, that it's right, and that both sums are, is only tested,
against a sum of every cell's wave and against Airy's rings.

**Compared masks share one brightness scale.** It's proved that a picture's scale depends on the
exposure alone, and that in any two pictures with the same exposure, the pixel with more red, green
or blue light is never drawn darker in that color. How much light a pixel has is only tested, and
that includes counting every mask's light against the same unmasked star. So is how bright that
light is drawn, and that the comparison, its legend and the large picture get the same exposure.

**Each mask gets its own figures and picture.** It's proved that a mask that's written out to be
saved or studied reads back cell for cell, and that reusing earlier work never changes a figure or a
picture. That they're for the telescope that you entered is only tested.

**The template reproduces the painted cells exactly.** It's proved that:

- It's made from the painted cells, flipped left for right and otherwise unchanged.
- Its rectangles cover every cell, each only in the cell's own shade, and each shade's path lists
  just that shade's rectangles.
- There's a cut wherever two shades meet, and nowhere else.
- The sheets cover the whole card and no part of it twice. None is empty, runs past the card, or
  shows more than 190 by 220 mm of it.
- Sheets join up when they're laid out by their row and column numbers.
- The dial's numbers are 10, 20 and so on to 350, or 30, 60 and so on to 330 for a telescope under
  100 mm.

Writing the cuts and the file as SVG is only tested, as are the inks, the arrow, the size, the rest
of the dial, and where it all lands on paper. For that, test/paper.mjs prints five telescopes to PDF
and reads back every cell, cut and tick.

**Undo brings back what was painted.** It's proved that:

- A mask that's put in the history comes out cell for cell.
- A change loses no earlier step until that's more than 100 back, and leaves nothing to redo. Undo
  and Redo each go one step, and lose none.
- When a tab catches up with the others, Undo starts from the mask that's on the opening. If the
  saved history is at that mask too, the tab gets all of its steps.
- When a history is cut short, just its farthest steps go.

That a tab catches up before each step is only tested, as are writing the history and reading it
back, noticing damage, and finding how much of it fits.

It's also proved that no cell that's wholly outside the telescope's rim is ever open. And stepping
the companion round the star never changes its separation, nor does a step in or out ever go the
other way. Which arrow key takes which step is only tested.

## Rules and limits

### The telescope

- The secondary is 0 to 50% of the diameter, and is round and centered. There are 0 to 4 struts,
  evenly spaced, from 0.2 to 5 mm thick, each straight from the middle to the rim. All are taken to
  be flat, in the card's own plane. A telescope with neither is called plain.
- **The secondary and struts stay put while the card turns, and never get into the mask.** The
  template, the kept masks and Undo hold just what's painted.
- Light passes only where neither card nor telescope blocks it, so each rotation has its own light
  and its own companion's brightness.
- The optics are perfect and the air is still, so the figures are a best case. Use them to compare
  masks.

### Painting

- A shaded cell stands for film, which dims light without bending it, as a good filter does.
- **Everything that's painted turns together,** and is printed together. That includes the Four
  struts and Three struts patterns.
- In the panels and the comparison, north is up and east is left, and the mask is seen from inside
  the telescope. A turned card has no specks on the opening that weren't painted.
- The page warns of pieces that would fall out. Film is held by card or film, and card only by card,
  so card that reaches the rim only through film is loose. So is a piece that rests on the
  telescope's secondary or struts. Card and film that fall out together count as one piece.
- A strut of odd width from the middle lies half a cell off, so Mirror widens it by a cell, and a
  repeat leaves opposite struts a cell out of line. Even widths are exact.

### Glare

- White light is an even mix from 445 to 655 nm. Glare is its mean, five nanometers at a time, at
  the spot's center and at six points on its edge. The companion's own light is measured likewise.
- The reach is 40 λ/D, and a companion that's beyond it is too far out.
- For glare, each cell is a square. Wherever the mask is open out to the rim, glare goes by the
  telescope's round rim, and the last cell's shade goes on to meet it. The template keeps its cells,
  and **steps left on the card's rim can change far glare by a quarter or more.** Cut just outside
  them to avoid that.
- **The spot is as wide as the image of a round hole with the opening's area,** so a hole of half
  the diameter gets 2 λ/D. Film counts as open, and the telescope's struts are left out. Whatever
  the secondary hides is left out too, and its own area counts as open by the square of the share of
  its edge that's open. So with no mask the spot is one λ/D on any telescope.

That width is exact for a round hole, and only a guide for other shapes:

- The spot is always round, and the same at every rotation. The hexagon gets 1.1 λ/D and Cat's eye
  1.4, though a slot's image is long and narrow.
- A grating, a thin ring or several holes form a core that's narrower than the spot, so the
  companion measures fainter than its core is. Bahtinov gets 1.5 λ/D for a core of 1, which takes
  about two fifths off its margin. But several holes also form a patch of fringes that's wider than
  the spot.
- Film at the edge widens an image a little, and so does a strut across a small hole. The spot
  follows neither, so Soft edge gets 1 λ/D.

### How close the figures are

All of these are only tested.

- On a plain telescope, glare is within 1% of a slow sum of waves in the cases tried.
- With no struts, an opening that the card leaves unchanged has the glare of Airy's formula for a
  round opening to within 3%, at every rotation and throughout the reach.
- A round hole that the telescope leaves uncovered gets the verdict of a telescope of its size, as
  nearly as its cells make it round. For a radius of 5 cells or more, out to 12 λ/D, the margin is
  within 15% of Airy's. Farther out, the steps round a hole throw light of their own, as they would
  in the card.

With a secondary or struts, these errors were measured against a slow sum over the true shapes:
square cells, a round rim and secondary, and straight struts. There were 4,800 cases, over the eight
patterns that pass light and 800 random telescopes. About half had the companion across a strut, and
a third were at the least glare.

| Figure | At most this much too low | Or too high |
|-|-|-|
| Glare, out to 12 λ/D | 1.1% | 1.6% |
| Glare, from 12 to 24 λ/D | 2.8% | 3.4% |
| Glare, from 24 to 40 λ/D | 5.1% | 2.9% |
| The companion's own light | 1.2% | 0.1% |
| A share of the light | 0.04 of a point | 0.05 of a point |

### Turning the mask

1. Every whole degree from 0 to 179 is measured, since a half turn gives the same image. With 1 or 3
   struts it doesn't, so they go to 359.
2. If any of them passes light, the one of those that measures the least glare is recommended, even
   where a strut then leaves only a sliver. A tie goes to the smallest turn.
3. A mask that's shown at its best is pictured at that rotation.
4. An all-clear mask is the exception, as it has nothing to turn. It's measured and pictured at 0°,
   with no recommendation.

Rotations that look equal on the page may not tie exactly. For the first companion, Three struts has
mirror twins at 47° and 73° that differ only in their last digits, and 73° is recommended.

A rotation that lets no light through is gray on the chart, and less than a millionth of a cell
counts as no light. If the struts change to an even count, a rotation past 179° drops by 180°.

"Little difference" can cover about a factor of two in the margin, since the glare and the
companion's own light may each vary by half. The chart shows the real range.

### The light and the pictures

- Shares of the light and the brightness scale are counted against this telescope with no mask.
  Shares and pictures go by the cells, with the same staircase at the rim for every mask, so a share
  is never over 100%.
- A share is shown to a tenth of a percent, and a tie goes to the even tenth.
- The comparison and the print dialog give the light at the recommended rotation, or else at 0°. The
  dialog leaves it out until it's been worked out.
- The light in the image is that of the whole transform, of which a picture shows the middle. What a
  secondary or a strut throws past the transform's edge is worked out from the areas that they
  cover, and counted in it.
- The pictures are rougher far out. They use only seven colors, so they show beads where the sky has
  a smooth streak. They take each cell as a point, or as four with a secondary or struts, so a cut
  edge's light may be drawn up to 45% too bright, and a thin strut's spike a quarter too dim.

### Comparing

- Up to eight masks can be kept. A removed one can be put back for ten seconds. If there's no room
  for it by then, the offer stays until it's taken or dismissed. A reload ends the offer, and the
  mask is then gone unless Undo still reaches it.
- While a change is being worked out, the comparison and the panels go on showing the last answer,
  with no sign of catching up. The large picture's legend and ruler are already the new ones.
- On a desktop that lasts about a tenth of a second, or half a second for a full comparison. A
  Newtonian takes a quarter of a second and one to two seconds. The thickest struts on the smallest
  telescope take up to half a second and two to four seconds.

### The template and its dial

- **The printed side faces the sky, so the template is the mirror image of the opening.** The card
  that's mounted then has each cell just where it was painted.
- The instruction names the number to turn to the north, and never one for an earlier mask,
  telescope or companion. With no rotation to recommend, it says only which way the print faces.
- Wherever the dialog and the sheets name a rotation, they say which secondary and struts it's for.
  If none are entered, it holds if the telescope has neither, or if they're painted on the mask and
  the tube turns with it.
- **Print never prints before the rotation is known.** Until then, the dialog and the sheets say
  that it's still being worked out. Print waits, and prints once however often it's pressed, unless
  the dialog is closed first. If the work fails, it prints with no rotation. The browser's own menu
  can't be made to wait, so its sheets may still have those words.
- **With any number on the dial toward north, the arrow points that many degrees from north through
  east.** The arrow stands for 0, and the numbers rise counterclockwise as printed. Each is upright
  when it's at the top, and none touches another. They're black on the card's gray, since white
  means a hole.
- The dial is in the card's border, where no cut reaches it. It's in the preview, on the sheets and
  in the download, whether or not there's a rotation to recommend. It has a tick at every degree,
  and a longer one at every fifth. Where sheets meet, a number or the arrow may be split.
- Each sheet fits its page at full size. Chromium rounds a sheet's edges to a quarter of a
  millimeter, and a printer can still shrink a page, so each sheet has a 100 mm bar to measure.

### Undo and saving

- Undo and Redo cover 100 steps between them, outlast a reload, and are shared by every tab. A
  pattern replaces the mask without asking, and Undo brings it back.
- **Saving the history never costs the mask, the observation or a kept mask its own save.** If room
  is short, the saved history gives way. A tab keeps the steps that didn't fit until it's reloaded,
  or another tab changes the mask.
- A history is dropped, and nothing else is, if it's damaged or a tab of an earlier build has
  changed the mask since.
- Saves from before there were a secondary and struts open with neither, and a tab of such a build
  forgets them if it saves the observation.
- A reload drops a name or a stroke that isn't finished, and a browser that's killed can lose its
  last minute of saves. A browser has no lock on its storage, so if two tabs change the mask within
  a tenth of a second, one of those changes may be lost.

### The controls

- In a number, a comma is a decimal point, so "1,000" is 1. An entry that's empty or isn't a number
  is turned down as one that's out of range is, and the last good value comes back.
- The diameter, the secondary, the number of struts and both directions are rounded to whole
  numbers.
- A drag that the browser interrupts, as when a finger scrolls past the chart, changes nothing.
- The opening and the sky have a focus ring only while the keyboard is in use.

## The code

    stet test             # runs the tests, many of which need Chromium
    stet test --scripts   # also runs the scripts in test/ on the built site
    stet prove            # proves the claims
    stet release          # writes the site to site/dist

In site/src, `rules/` has the optics, the painting, the history and the template as plain functions,
with their claims. `state/` has what the page remembers: `bench` has the pen and its stroke, and
`saves` decides what's written first and what gives way. `views/` draws it all.

`state/developer` sends masks to `rules/darkroom`, which runs as Wasm in a worker. That puts each
mask on the telescope as an `Optics`, which is either a `Plain` or an `Obstructed`. The latter has a
`Shadow`, which says what the secondary and the `struts` cover of the `tiles`, four to a cell. From
there two paths share the Fourier transform in `transform`:

- **To a picture.** `star_image` squares the waves from the cells, or from the tiles if there's a
  shadow, into a `StarImage`. `picture` turns that, adds the companion and mixes the colors, and
  `scale` makes its light into pixels. On a plain telescope one image serves every rotation.
- **To a glare.** `cell_waves` keeps the cells' waves with their phases. The `GlareMeter` in `glare`
  takes away the waves that the `rim` and the shadow stop, which `delays` adds up, and averages
  what's left over the `spot`. Each rotation gives a `Measure`, and `search` picks the best.

The tests compare that work with the sums in `rules/slow_optics.tests`, which must share no
arithmetic with it. The page tests are beside app.stet. The scripts in test/ check the built site,
and each begins by saying how. They run on Node, and start Chromium themselves, without its sandbox
if they're run as root.

The page uses Stet's look, icons, dialog, toasts, tooltips and shortcuts. Three parts that might
have fitted were left:

- **extra/undo,** because its steps are private, so they can't be saved or shared between tabs.
- **extra/zoomable,** because a drag here paints or moves the companion, and a closer view of the
  star has to be worked out again, not enlarged.
- **extra/data_table,** because the comparison is a gallery of large pictures, and there's no table.
