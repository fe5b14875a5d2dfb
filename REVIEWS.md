# Reviews

## 2027-01-09, at ba995f8

One bug was found. Everything below was seen on the built site, in Chromium.

### Bug: far from the star, a mask that changes nothing beats no mask, and is called clear

**Input.** Start with nothing saved, at 200 mm. Enter a 10% secondary, and a companion 19.3″ away
toward 45° and 13.2 magnitudes fainter. Choose No mask, and click once on the middle of the opening.
That blocks four cells, all of them behind the secondary.

**The right answer.** The same light passes as with no mask, at every rotation, so the two should
get the same verdict. Airy's formula for that round opening, over the README's spot and spectrum,
gives a glare of 1.14×10⁻⁶. The companion is 2.7× that, which is "On the edge of being seen". The
README allows "up to 21% less glare at some rotations than a round rim would give", so nothing under
9.0×10⁻⁷.

**What it did.** The comparison shows these side by side, and the sheets say "Turn 31 on the dial to
the north".

| Entry | Verdict | Glare | Companion ÷ glare | Light sacrificed |
|-|-|-|-|-|
| No mask | On the edge of being seen | 1.5×10⁻⁶ | 2.0× | 0.0% |
| Your mask, at 31° | Clear of the glare | 7.2×10⁻⁷ | 4.2× | 0.0% |

That's 36% too little glare, so she's told that a useless card halves it for free. A 30% secondary,
at 20″ and 13 magnitudes, also goes from "On the edge" to "Clear": 1.1×10⁻⁶, where 1.50×10⁻⁶ is
right.

It isn't one odd place. This is the most that the rules' glare for a clear opening fell short of
Airy's, at every half λ/D from 6 to 40 and every rotation from 0° to 45°:

| Secondary | Under 12 λ/D | 12 to 24 λ/D | 24 to 40 λ/D |
|-|-|-|-|
| None | 2% | 7% | 23% |
| 10% | 4% | 13% | 36% |
| 20, 25, 30, 35, 40 and 50% | 3 to 4% | 12 to 18% | 30 to 34% |

### For the owner to decide

These follow from what README.md says, and could still hurt.

1. **Should Print wait for the rotation?** With a 25% secondary and 3 struts, type a direction, and
   press Ctrl+P and then Enter at once. For about a third of a second the sheets say only "The
   printed side faces the sky.", just as when there's nothing to recommend, and Print goes ahead.
2. **Should the sheets' condition mention a secondary when none is entered?** They say "This holds
   if the telescope has no struts", which is true of a Schmidt-Cassegrain. For Cat's eye and the
   first companion they name 148, where the page gives 132× the glare. With a 35% secondary entered,
   148° is "Lost in the glare" at 0.98×, and the best is 130°.
3. **Should old figures be marked while new ones are worked out?** With eight kept masks, at 50 mm
   with 3 struts of 5 mm, the comparison showed the last companion's figures for 2.8 s, with no sign.
4. **Should a removed mask outlast a reload?** Remove doesn't ask, and a reload within its ten
   seconds takes away Put back. The mask is then gone, unless Undo still reaches it.

The ticket has settled that the least glare wins even through a sliver. That's what it does: a 5 mm
hole behind a 5 mm strut is told to turn to 1°, with more than 99.9% of the light sacrificed.

### What was tried, and held

- **From the sheet to the sky.** For 40 random lopsided masks and telescopes, out to 24 λ/D, the
  cells were read off a sheet, mounted as it says, and summed by a separate model. The glare that
  was shown agreed within 6%, and the light to the tenth. So the flip and the dial go the right way.
- **The proved rules, on the page.** A patchwork's template is its mirror image cell for cell, the
  recommendation is the chart's lowest point, and a half filter is dimmer by just its loss.
- **Paper.** Twelve diameters on both sides of each change in the sheet count, with every ink and
  the longest instruction, take one page a sheet on A4 and Letter. So does a print from a phone's
  window. A toast that's showing isn't printed.
- **Edges.** One open cell, a hole that a strut covers, painted struts under real ones, the nearest
  and farthest companions, and odd text in the number fields. Nothing panicked.
- **Getting work back.** 106 changes, with 100 Undos and 99 Redos across reloads. Undo from a second
  tab, and a change there while the print dialog is open. Removing all eight masks, a double click
  on Remove, leaving a field by a click or Ctrl+P, and changing the struts during a glide.
- **Specks.** None on two masks at 26 rotations, in five more window sizes and pixel densities.

Not tried: real paper, a cutting machine, full storage, or any browser but Chromium.
