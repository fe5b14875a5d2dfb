# Reviews

Both bugs below have since been fixed, and the owner has answered every question. README.md says
what holds now.

## 2027-01-09, at 7f8ec03

This looked where the review below didn't, and found one more bug. That review's bug and questions
are still open. Everything here was seen on the built site, in Chromium.

### Bug: through a small hole, a companion that's lost is called clear

**Input.** Start with nothing saved, at 200 mm. Enter a companion 2.4″ away and 3.2 magnitudes
fainter. Choose Solid card, Disc and Clear, and drag 19 cells out from the middle. That's a round
hole of 59 mm, which lets 8.7% of the light through.

**The right answer.** "Lost in the glare", at about 0.8×. A 59 mm hole is the same opening as a
59 mm telescope, and forms the same image. "How it works" says that glare is the star's light "on a
spot as wide as the companion's own image", which here is 1.9″. Airy's formula over such a spot, and
the README's spectrum, gives 0.88× for 60 mm, as the page does for a 60 mm telescope.

**What it did.** One opening gets opposite verdicts, by the size of the tube that's behind the card.

| Telescope | Mask | Verdict | Companion ÷ glare |
|-|-|-|-|
| 59 mm | No mask | Lost in the glare | 0.80× |
| 200 mm | The 59 mm hole, at its best | Clear of the glare | 5.7× |
| 200 mm, a 25% secondary and 4 struts | That hole, between two struts, at its best | Clear of the glare | 5.8× |
| 60 mm | No mask | Lost in the glare | 0.88× |
| 600 mm | A 60 mm hole | Clear of the glare | 8.2× |

The comparison also puts holes in the wrong order. At 200 mm it ranks the 59 mm hole, at 5.7×, above
an 81 mm one, at 4.6×. As telescopes of their own they get 0.80× and 3.6×, so she'd cut the one that
loses the companion. It happens farther out too: at 4.2″ and 4.5 magnitudes, 60 mm is "On the edge"
at 2.0× as a telescope, and "Clear" at 4.9× as a hole.

The figures do fit README.md's "a spot one λ/D wide", if D is the unmasked telescope's. It's counted
as a bug since the page tells her otherwise, nothing warns her, and a hole between the struts is a
common mask.

### For the owner to decide

1. **Should film count as holding a piece of card?** Choose Four struts, and paint a 50% ring round
   the rim. The template cuts through all four struts, so their cross and its disc come away from
   the card, with only the film's edge to meet them. Nothing warns that a piece would fall out.
2. **Should Mirror widen a strut that's drawn from the middle?** Straight up, one whose Width says
   1.6 mm comes out 3.1 mm, and 4.7 mm comes out 6.3 mm. With a repeat of 2 or 4 instead, opposite
   struts are a cell out of line. Even widths, such as the default, are exact.
3. **Is a factor of nearly two a "little difference"?** At 150 mm, with a 25% secondary and 4 struts
   of 3 mm, cut a 28 mm hole 52 mm above the middle. For a companion 9.4″ away toward 46° and 4
   magnitudes fainter, the page says "Turning this mask makes little difference", while the chart
   runs from 6× to 11×. That was the widest gap in 314 tries with such holes.

### What was tried, and held

- **Painting.** Every tool, mirrored and repeated 2, 4, 6 and 8 times on a card turned to 37°, is
  symmetric cell for cell under the flips and quarter or half turns that apply.
- **Windows.** At nine sizes from 320 to 2560 wide, a press on the chart gives the rotation under
  it, the opening and the sky stay square, and nothing scrolls sideways.
- **Kept masks.** A double click on Keep, though Remove takes its place. Names with quotes, markup,
  emoji and direction marks, across a reload. Remove and Put back in the middle of a rename.
- **Typing.** Shortcut keys and Ctrl+Z in a name, typing during a glide, a click on the sky with a
  separation half typed, and entries that round to the value that's there.
- **Coming back.** A tab that was frozen, or left and reached by Back, takes up another tab's mask,
  telescope and shelf. After Back, its next changes overwrite none of them.
- **Full storage.** A stroke is still saved. A Keep that doesn't fit is lost on a reload, but the
  page has said that it couldn't be saved.
- **Printing** in dark mode, in high contrast, and with backgrounds or headers on, still takes one
  page a sheet, in black on white. Landscape takes three pages a sheet.
- **A long sitting.** Over 1,500 random strokes and moves of the companion on a Newtonian, and
  nearly as many without one, nothing stalled. With garbage collected every 45 s, memory was level.

Not tried: real paper, a cutting machine, a screen reader, or any browser but Chromium.

## 2027-01-09, at ba995f8

One bug was found. Everything below was seen on the built site, in Chromium.

### Bug: far from the star, a mask that changes nothing beats no mask, and is called clear

**Input.** Start with nothing saved, at 200 mm. Enter a 10% secondary, and a companion 19.3″ away
toward 45° and 13.2 magnitudes fainter. Choose No mask, and click once on the middle of the opening.
That blocks four cells, all of them behind the secondary.

**The right answer.** The same light passes as with no mask, at every rotation, so the two should
get the same verdict. Airy's formula for that round opening, over the README's spot and spectrum,
gives a glare of 1.14×10⁻⁶. The companion is 2.7× that, which is "On the edge of being seen". The
README allows "up to 21% less glare at some rotations than a round rim would give", so nothing under
9.0×10⁻⁷.

**What it did.** The comparison shows these side by side, and the sheets say "Turn 31 on the dial to
the north".

| Entry | Verdict | Glare | Companion ÷ glare | Light sacrificed |
|-|-|-|-|-|
| No mask | On the edge of being seen | 1.5×10⁻⁶ | 2.0× | 0.0% |
| Your mask, at 31° | Clear of the glare | 7.2×10⁻⁷ | 4.2× | 0.0% |

That's 36% too little glare, so she's told that a useless card halves it for free. A 30% secondary,
at 20″ and 13 magnitudes, also goes from "On the edge" to "Clear": 1.1×10⁻⁶, where 1.50×10⁻⁶ is
right.

It isn't one odd place. This is the most that the rules' glare for a clear opening fell short of
Airy's, at every half λ/D from 6 to 40 and every rotation from 0° to 45°:

| Secondary | Under 12 λ/D | 12 to 24 λ/D | 24 to 40 λ/D |
|-|-|-|-|
| None | 2% | 7% | 23% |
| 10% | 4% | 13% | 36% |
| 20, 25, 30, 35, 40 and 50% | 3 to 4% | 12 to 18% | 30 to 34% |

### For the owner to decide

These follow from what README.md says, and could still hurt.

1. **Should Print wait for the rotation?** With a 25% secondary and 3 struts, type a direction, and
   press Ctrl+P and then Enter at once. For about a third of a second the sheets say only "The
   printed side faces the sky.", just as when there's nothing to recommend, and Print goes ahead.
2. **Should the sheets' condition mention a secondary when none is entered?** They say "This holds
   if the telescope has no struts", which is true of a Schmidt-Cassegrain. For Cat's eye and the
   first companion they name 148, where the page gives 132× the glare. With a 35% secondary entered,
   148° is "Lost in the glare" at 0.98×, and the best is 130°.
3. **Should old figures be marked while new ones are worked out?** With eight kept masks, at 50 mm
   with 3 struts of 5 mm, the comparison showed the last companion's figures for 2.8 s, with no sign.
4. **Should a removed mask outlast a reload?** Remove doesn't ask, and a reload within its ten
   seconds takes away Put back. The mask is then gone, unless Undo still reaches it.

The ticket has settled that the least glare wins even through a sliver. That's what it does: a 5 mm
hole behind a 5 mm strut is told to turn to 1°, with more than 99.9% of the light sacrificed.

### What was tried, and held

- **From the sheet to the sky.** For 40 random lopsided masks and telescopes, out to 24 λ/D, the
  cells were read off a sheet, mounted as it says, and summed by a separate model. The glare that
  was shown agreed within 6%, and the light to the tenth. So the flip and the dial go the right way.
- **The proved rules, on the page.** A patchwork's template is its mirror image cell for cell, the
  recommendation is the chart's lowest point, and a half filter is dimmer by just its loss.
- **Paper.** Twelve diameters on both sides of each change in the sheet count, with every ink and
  the longest instruction, take one page a sheet on A4 and Letter. So does a print from a phone's
  window. A toast that's showing isn't printed.
- **Edges.** One open cell, a hole that a strut covers, painted struts under real ones, the nearest
  and farthest companions, and odd text in the number fields. Nothing panicked.
- **Getting work back.** 106 changes, with 100 Undos and 99 Redos across reloads. Undo from a second
  tab, and a change there while the print dialog is open. Removing all eight masks, a double click
  on Remove, leaving a field by a click or Ctrl+P, and changing the struts during a glide.
- **Specks.** None on two masks at 26 rotations, in five more window sizes and pixel densities.

Not tried: real paper, a cutting machine, full storage, or any browser but Chromium.
