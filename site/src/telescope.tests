// The telescope's own secondary and struts. The figures here are from a sum over the true shapes.
import test_tabs { BrowserTab, css, open_tab, wait }
import ./helpers {
  chart_heights, drag_on_opening, drawn_cells, enter, enter_newtonian, margin_now, number_before,
  sky_color, text_of, turn_to, verdict,
}
import ./rules/mask { Mask, Shade }
import ./rules/painting { center_of, painted }
import ./rules/patterns { Pattern }
import ./rules/point { Point }
import ./rules/samples { half_eye, hole }
import ./save_helpers { earlier_setup, open_with, saved_mask, saved_shelf }

with test_tabs

const obstruction_inputs = ["Secondary", "Struts", "Strut thickness", "Strut direction"]

fn open_newtonian() -> BrowserTab {
  tab = open_tab("/")
  enter_newtonian(tab)
  tab
}

fn best_margin(tab: BrowserTab) -> F64 { number_before(text_of(tab, ".recommendation p"), "×") }

fn best_rotation(tab: BrowserTab) -> F64 { number_before(text_of(tab, ".recommendation b"), "°") }

fn expect_margin(found: F64, wanted: F64) { expect found.is_near(wanted, 0.1 * wanted) }

fn expect_sacrificed(tab: BrowserTab, wanted: F64) {
  [through, in_image, sacrificed] = tab.texts(css(".budget dd")) else panic("there are three")
  expect through == in_image and number_before(through, "%").is_near(100.0 - wanted, 0.2)
  expect number_before(sacrificed, "%").is_near(wanted, 0.2)
}

fn turn_to_best(tab: BrowserTab) {
  tab.click(css(".recommendation button"))
  wait(1s)
  expect tab.is_disabled("At its best")
}

fn bare_figures(tab: BrowserTab) -> List<Text> { tab.texts(css(".entry:nth-of-type(1) dd")) }

test "on a Newtonian the hexagon gains much less, and the struts' spikes stay put" {
  set_time_limit(120s)
  tab = open_newtonian()
  expect tab.has_text(css(".telescope"), "% = 50 mm")
  expect_margin(margin_now(tab), 0.2)
  expect_margin(best_margin(tab), 3.2)
  turn_to_best(tab)
  expect_margin(margin_now(tab), 3.2)
  expect_sacrificed(tab, 20.0)
  for picture in ["#eyepiece canvas", ".entry:nth-of-type(2) canvas"] {
    for degrees in [0, 90, 180, 270] {
      expect sky_color(tab, 0.8, degrees, picture: picture).r > 50
    }

    // The card is at 97°, so a strut that turned with it would have a spike toward 7°.
    expect sky_color(tab, 0.8, 7, picture: picture).r < 30
  }

  [_, margin, sacrificed] = bare_figures(tab) else panic("no mask has no best rotation")
  expect_margin(number_before(margin, "×"), 1.0)
  expect sacrificed == "0.0%"
  expect tab.texts(css(".entry:nth-of-type(2) dd")).last() == text_of(tab, ".sacrificed")
}

test "no turn of the card takes a strut's spike off the companion" {
  set_time_limit(120s)
  tab = open_newtonian()
  enter(tab, "Direction", "90")
  expect_margin(best_margin(tab), 1.0)
  expect_margin(number_before(bare_figures(tab)[1], "×"), 0.63)
  enter(tab, "Strut thickness", "2")
  expect_margin(best_margin(tab), 0.43)
  enter(tab, "Strut thickness", "1")
  enter(tab, "Strut direction", "45")
  expect_margin(best_margin(tab), 3.05)
  turn_to_best(tab)
  expect verdict(tab) == "Clear of the glare"
}

test "on a Newtonian the cat's eye is best across the way that it is without one" {
  set_time_limit(120s)
  tab = open_newtonian()
  tab.click("Cat's eye")
  enter(tab, "Direction", "90")
  expect best_rotation(tab).is_near(90.0, 1.0)
  expect_margin(best_margin(tab), 0.48)
  turn_to(tab, 2)
  expect_margin(margin_now(tab), 0.32)
}

test "three struts make a half turn differ, and that's saved and shared until there are four" {
  set_time_limit(120s)
  tab = open_with(mask: half_eye())
  entries: List<Text> = ["25", "3", "2", "20"]
  for at, label in obstruction_inputs { enter(tab, label, entries[at]) }

  enter(tab, "Direction", "110")
  expect best_rotation(tab).is_near(200.0, 2.0)
  expect_margin(best_margin(tab), 1.8)
  expect tab.texts(css("#chart text:not(.power)"))
    == ["0°", "60°", "120°", "180°", "240°", "300°", "360°"]
  turn_to(tab, 20)
  expect_margin(margin_now(tab), 0.104)

  // At 20° the card's opening is over one strut, and at 200° it's between two.
  companion = chart_heights(tab, ".signal")
  expect companion.size == 360 and companion[20] > companion[200]
  tab.point_at(css("#chart"), 200.0, 50.0)
  tab.pointer_down()
  tab.pointer_up()
  tab.reload()
  other = open_tab("/")
  wait(100ms)
  for it in [tab, other] {
    expect it.value("Rotation") == "200" and it.attribute("Rotation", "max") == "359"
    expect obstruction_inputs.map(label => it.value(label)) == entries
    expect it.attribute(css("circle.now"), "cx") == "200"
    expect_sacrificed(it, 76.2)
  }

  enter(tab, "Struts", "4")
  for it in [tab, other] {
    expect it.value("Rotation") == "20" and it.attribute("Rotation", "max") == "179"
    expect it.value("Struts") == "4" and it.has_text(css(".verdict p"), "At 20°")
  }
}

test "the mask can be turned past 179° before the answer for three struts has come" {
  tab = open_newtonian()
  tab.type("Struts", "3")
  tab.press("enter")
  tab.type("Rotation", "300")
  expect tab.count(css("#chart, .recommendation")) == 2
  wait(100ms)
  expect tab.has_text(css(".verdict p"), "At 300°")
}

test "a strut that's thinner than a cell has its spike near the end of the reach" {
  tab = open_newtonian()
  enter(tab, "Separation", "22")
  enter(tab, "Direction", "90")
  expect_margin(margin_now(tab), 3.2)
}

test "a hole that the secondary covers lets no light through, at any rotation" {
  tab = open_with(mask: hole(Point {}, 10.0))
  enter_newtonian(tab)
  expect verdict(tab) == "No light gets through"
  expect tab.count(css(".recommendation")) == 0 and sky_color(tab, 0.0, 0).g == 0
  expect tab.texts(css(".budget dd")) == ["0.0%", "0.0%", "100.0%"]
  expect tab.texts(css(".entry:nth-of-type(2) :is(strong, dd)"))
    == ["No light gets through", "100.0%"]
}

test "a rotation at which a strut covers the only hole is never recommended" {
  set_time_limit(120s)
  tab = open_with(mask: Mask.drawn(cell => {
    at = center_of(cell)
    if at.x.abs() < 1.0 and (at.y + 40.0).abs() < 1.0 { Shade.clear } else { Shade.blocked }
  }))

  enter_newtonian(tab)
  enter(tab, "Strut thickness", "5")
  for rotation in [0, 90] {
    turn_to(tab, rotation)
    expect verdict(tab) == "No light gets through"
    expect text_of(tab, ".verdict p")
      == "At {rotation}°, the telescope covers every hole in the card."
    expect tab.texts(css(".budget dd")) == ["0.0%", "0.0%", "100.0%"]
  }

  expect tab.count(css("#chart .unlit")) == 2
  expect not tab.has_text(css(".recommendation"), "little difference")
  turn_to_best(tab)
  expect tab.texts(css(".budget dd")) == ["<0.1%", "<0.1%", ">99.9%"]
  expect tab.texts(css(".entry:nth-of-type(2) dd")).last() == ">99.9%"
}

// The left, top, right and bottom of each part, in cells from the middle of a drawing.
fn drawn_parts(tab: BrowserTab, drawing: Str, cells_across: F64) -> List<List<F64>> {
  frame = tab.bounding_box(css(drawing))
  tab.bounding_boxes(css("{drawing} .obstruction > *")).map(box => {
    (left, top) = (box.x - frame.x, box.y - frame.y)
    [left, top, left + box.width, top + box.height].map(
      it => (it / frame.width - 0.5) * cells_across
    )
  })
}

test "the secondary and struts are drawn at their true size, and stand still while the card turns" {
  set_time_limit(120s)
  tab = open_tab("/")
  expect tab.count(css(".obstruction")) == 0
  enter_newtonian(tab)
  enter(tab, "Strut thickness", "5")
  turn_to(tab, 30)
  secondary = [-16.0, -16.0, 16.0, 16.0]
  (north, east) = ([-1.6, -64.0, 1.6, 0.0], [-64.0, -1.6, 0.0, 1.6])
  (south, west) = ([-1.6, 0.0, 1.6, 64.0], [0.0, -1.6, 64.0, 1.6])
  var wanted: List<[F64; 4]> = [secondary, north, east, south, west]
  if each(false, true) {
    enter(tab, "Struts", "1")
    enter(tab, "Strut direction", "90")
    wanted = [secondary, east]
  }

  for (drawing, cells_across, error) in [
    ("#opening", 156.0, 0.3),
    (".entry:nth-of-type(1) .unturned", 136.0, 1.2),
    (".entry:nth-of-type(2) .unturned", 136.0, 1.2),
  ] {
    found = drawn_parts(tab, drawing, cells_across)
    expect found.size == wanted.size
    for at, part in found {
      for edge in 0..4 { expect part[edge].is_near(wanted[at][edge], error) }
    }
  }

  expect tab.count(css(".patterns .obstruction")) == 0
}

test "the card under the secondary can be painted, and only the card is kept or undone" {
  set_time_limit(120s)
  tab = open_newtonian()
  hexagon = Pattern.hexagon.mask()
  tab.click("Disc")
  drag_on_opening(tab, (0.0, 0.0), (20.0, 0.0))
  expect drawn_cells(tab) == painted(hexagon, :disc(Point {}, 20.0), :blocked).cells
  expect tab.texts(css(".loose")) == ["1 piece would fall out. Add a strut to the rim."]
  tab.click("Undo")
  expect drawn_cells(tab) == hexagon.cells and tab.is_disabled("Undo")
  expect obstruction_inputs.map(label => tab.value(label)) == ["25", "4", "1", "0"]

  tab.click("Keep")
  expect tab.stored(:local, "mask") == saved_mask(hexagon)
  expect tab.stored(:local, "shelf") == saved_shelf([("Hexagon", hexagon)])
}

test "what an earlier build saved opens with no secondary and no struts" {
  tab = open_with(setup: earlier_setup(200, 145))
  wait(100ms)
  expect obstruction_inputs.map(label => tab.value(label)) == ["0", "0", "1", "0"]
  expect tab.has_text(css(".verdict p"), "At 145°, the companion is 14× as bright")
  expect tab.is_disabled("At its best") and text_of(tab, ".sacrificed") == "18.7%"
}

test "behind one thin strut, Bahtinov is best in the second half turn, and the sheet says so" {
  set_time_limit(120s)
  tab = open_tab("/")
  tab.click("Bahtinov")
  enter(tab, "Telescope", "150")
  for at, entry in ["8", "1", "0.5", "200"] { enter(tab, obstruction_inputs[at], entry) }

  expect text_of(tab, ".recommendation b") == "The least glare is at 223°."
  expect tab.texts(css(".entry:nth-of-type(2) dd")) == ["223°", "2.1×10⁻⁵", "0.33×", "53.0%"]
  tab.click("Print template")
  tab.set_printing(true)
  expect text_of(tab, ".sheet p").ends_with(
    "This holds with an 8% secondary and 1 strut, 0.5 mm thick, one toward 200°. Turn only the card."
  )
}

test "a solid card is told to get a hole, which a secondary mustn't cover" {
  tab = open_tab("/")
  tab.click("Solid card")
  wait(100ms)
  expect tab.texts(css(".verdict > *"))
    == ["No light gets through", "Choose Clear, and paint a hole in the card."]
  enter(tab, "Secondary", "25")
  expect tab.texts(css(".verdict > *")) == [
    "No light gets through",
    "Choose Clear, and paint a hole in the card that the telescope doesn't cover.",
  ]
}
