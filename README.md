# Telescope Star Spikes

Try a cardboard mask for a telescope before you cut it. The page shows the rings and spikes that an
opening forms round a star, and whether a faint companion could be seen among them.

1. **Paint the opening** as clear, blocked or partly shaded, from a pattern or a blank card. Strokes
   can be mirrored, and repeated round the middle.
2. **Place the companion** by dragging it, or type its separation, direction and faintness.
3. **Turn the mask** to the rotation with the least glare, and see how much light it sacrifices.
4. **Keep** up to eight masks to compare, and **print** a full-size template on A4 or Letter, or
   download it as SVG. The page warns of pieces that would fall out.

It has no server, and saves your masks in the browser. It's written in Stet, whose pages are
experimental, and it has only been tried in Chromium.

    stet run --watch    # serves it at http://127.0.0.1:8080, with Node 22.15 or later
    stet test           # runs the tests, many of which need Chromium
    stet prove          # proves the claims
    stet release        # writes the site to site/dist

## The rules, and how they're checked

**The image's total light matches what the opening lets through.** This is checked on every call:
an image whose sum is off by more than a part in a billion is never shown. That the transform passes
this check, and is right, is only tested, against a sum of every cell's wave and against Airy's
rings. The total is that of the whole transform, of which a picture shows the middle.

**Compared masks share one brightness scale.** It's proved that in any two pictures made with the
same scale, the pixel with more red, green or blue light is never drawn darker in that color. A
scale is made from the exposure alone. That the page gives every picture the same one is only
tested, by reading pixels back.

**The recommended rotation has the least glare of those tested.** It's proved that every whole
degree from 0 to 179 is measured, that none measures less than the recommended one, and that a tie
goes to the smallest turn. The measurement is only tested: in the cases tried, it's within 1% of a
slow sum of waves.

**The template reproduces the painted cells exactly.** It's proved that its rectangles cover every
cell, each only in the cell's own shade. It's also proved that the sheets cover the whole card
without overlapping, and that none shows more than 190 by 220 mm of it. Writing the rectangles as
SVG, the cut lines and the printed size are only tested, by reading them back from the page and the
file. A printer can still shrink a page, so each sheet has a 100 mm bar to measure.

It's also proved that no cell outside the telescope's rim is ever open, and that a companion is
never called clear or on the edge if its measured light is zero, or is less than its glare.

Everything else is only tested, including the painting tools and their symmetry, loose pieces,
saving, and all that the page draws.

## What the model takes for granted

- The optics are perfect and the air is still, so the figures are a best case. Use them to compare
  masks.
- **Everything that's painted turns together.** If you paint the telescope's own struts, the advice
  holds when the tube is turned along with the mask.
- The opening is 128 cells across, and "no mask" is the circle that those cells make. A shaded cell
  dims light without bending it, as a good filter does.
- White light is seven colors from 460 to 640 nm. Glare is their mean over a spot one λ/D wide. A
  companion is clear at three times its glare, and lost below one.
- The transform takes each cell as a point, which overstates glare far from the star. So the
  companion can be at most 40 λ/D out, where that's by about 40%.
- North is up and east is left, and the mask is seen from inside the telescope. A half turn gives
  the same star image, so rotations stop at 179°.

## The code

In site/src, `rules/` has the optics, the painting and the template as plain functions, with their
claims. `state/` has what the page remembers, and runs `rules/darkroom` as Wasm in workers. `views/`
draws it. The page tests are beside app.stet.

It uses Stet's look, icons, dialog, toasts, tooltips, shortcuts and extra/undo. Two parts that might
have fitted were left:

- **extra/zoomable,** because a drag here paints or moves the companion, and a closer view of the
  star has to be worked out again, not enlarged.
- **extra/data_table,** because the comparison is a gallery of large pictures, and there's no table.
