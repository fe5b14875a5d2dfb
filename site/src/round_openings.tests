// Openings that are round, whose figures are known from Airy's formula.
import test_tabs { BrowserTab, css, open_tab, wait }
import ./helpers {
  chart_heights, drag_on_opening, enter, enter_newtonian, number_before, open_with, text_of,
}
import ./rules/mask { Mask }
import ./rules/painting { painted }
import ./rules/point { Point }

with test_tabs

const on_the_edge = "On the edge of being seen"

fn enter_companion(tab: BrowserTab, separation: Str, direction: Str, faintness: Str) {
  enter(tab, "Separation", separation)
  enter(tab, "Direction", direction)
  enter(tab, "Fainter by", faintness)
}

// Reads "10⁻⁶" as -6.
fn exponent_of(power: Str) -> F64 {
  var digits = Text(power.cut_text("⁻").1 else panic("{power} isn't below 1"))
  for digit, mark in ["⁰", "¹", "²", "³", "⁴", "⁵", "⁶", "⁷", "⁸", "⁹"] {
    digits = digits.replace(mark, "{digit}")
  }

  -(digits.to_float() else panic("{power} isn't a power of ten"))
}

// The glare and the companion's margin over it, at each rotation on the chart.
fn charted(tab: BrowserTab) -> List<(F64, F64)> {
  powers = tab.texts(css("#chart .power"))
  (bottom, per_unit) = (exponent_of(powers[0]), F64(powers.size - 1) / 230.0)
  (glares, signals) = (chart_heights(tab, ".curve"), chart_heights(tab, ".signal"))
  expect glares.size == 180
  List.filled_by(
    180,
    at => (
      10.0.pow(bottom + (230.0 - glares[at]) * per_unit),
      10.0.pow((glares[at] - signals[at]) * per_unit),
    ),
  )
}

fn expect_on_the_edge(tab: BrowserTab, wanted: F64, error: F64) {
  expect text_of(tab, ".verdict strong") == on_the_edge
  expect tab.texts(css(".entry strong")).all(it => it == on_the_edge)
  for (glare, margin) in charted(tab) {
    expect (glare / wanted).is_near(1.0, error) and 1.0 < margin < 3.0
  }
}

test "far out, a card that only blocks what the secondary does gets no mask's verdict" {
  set_time_limit(120s)
  (secondary, separation, faintness, glare, error) =
    each(("10", "19.3", "13.2", 1.14e-6, 0.1), ("30", "20", "13", 1.5e-6, 0.15))
  tab = open_tab("/")
  tab.click("No mask")
  enter(tab, "Secondary", secondary)
  enter_companion(tab, separation, "45", faintness)
  expect_on_the_edge(tab, glare, error)

  drag_on_opening(tab, (0.0, 0.0), (0.0, 0.0))
  wait(100ms)
  expect tab.count(css(".entry strong")) == 2 and text_of(tab, ".sacrificed") == "0.0%"
  expect_on_the_edge(tab, glare, error)
}

test "at the end of the reach, no mask has Airy's glare toward any direction" {
  set_time_limit(120s)
  tab = open_tab("/")
  tab.click("No mask")
  enter_companion(tab, "22", "0", "14")
  for direction in ["0", "14", "31", "45", "90", "207"] {
    enter(tab, "Direction", direction)
    expect_on_the_edge(tab, 7.0e-7, 0.15)
  }
}

// The hole's center and radius are in cells.
fn open_hole(center: Point, radius: F64) -> BrowserTab {
  tab = open_with(painted(Mask.filled(:blocked), :disc(center, radius), :clear))
  enter_companion(tab, "2.4", "60", "3.2")
  tab
}

fn margin_now(tab: BrowserTab) -> F64 { number_before(text_of(tab, ".verdict p"), "×") }

fn expect_at_every_rotation(tab: BrowserTab, verdict: Str, least: F64, most: F64) {
  expect text_of(tab, ".verdict strong") == verdict and least <= margin_now(tab) <= most
  expect text_of(tab, ".entry:nth-of-type(2) strong") == verdict
  for (_, margin) in charted(tab) { expect least <= margin <= most }
}

test "a 59 mm hole loses a companion that an 81 mm hole and no mask both show" {
  set_time_limit(120s)
  tab = open_tab("/")
  enter_companion(tab, "2.4", "60", "3.2")
  for choice in ["Solid card", "Clear", "Disc"] { tab.click(choice) }

  drag_on_opening(tab, (0.0, 0.0), (19.0, 0.0))
  wait(100ms)
  expect tab.texts(css(".budget dd"))[0] == "8.7%"
  expect_at_every_rotation(tab, "Lost in the glare", 0.7, 0.9)

  tab.store(:local, "mask", "\"{with_stray_cell().digits()}\"")
  wait(100ms)
  expect_at_every_rotation(tab, "Lost in the glare", 0.7, 1.0)

  tab.click("Solid card")
  drag_on_opening(tab, (0.0, 0.0), (26.0, 0.0))
  wait(100ms)
  expect tab.texts(css(".budget dd"))[0] == "16.5%"
  expect_at_every_rotation(tab, "Clear of the glare", 3.3, 4.0)

  tab.click("No mask")
  wait(100ms)
  expect text_of(tab, ".verdict strong") == "Clear of the glare"
  expect margin_now(tab).is_near(55.0, 2.0)
}

// The hole of 19 cells, and one more cell near the rim.
fn with_stray_cell() -> Mask {
  hole = painted(Mask.filled(:blocked), :disc(Point {}, 19.0), :clear)
  painted(hole, :disc(Point { x: 61.5, y: 0.5 }, 0.5), :clear)
}

test "the 59 mm hole loses it between a Newtonian's struts too" {
  set_time_limit(120s)
  tab = open_hole(Point { x: -28.0, y: -28.0 }, 19.0)
  enter_newtonian(tab)
  expect tab.texts(css(".budget dd"))[0] == "9.4%"
  expect text_of(tab, ".verdict strong") == "Lost in the glare" and 0.7 <= margin_now(tab) <= 0.9
}

test "so does a hole of that size on a 600 mm telescope, as a 59 mm telescope does" {
  set_time_limit(120s)
  tab = open_hole(Point {}, 6.4)
  enter(tab, "Telescope", "600")
  expect_at_every_rotation(tab, "Lost in the glare", 0.7, 0.9)

  tab.click("No mask")
  enter(tab, "Telescope", "59")
  expect text_of(tab, ".verdict strong") == "Lost in the glare"
  expect margin_now(tab).is_near(0.8, 0.03)
}
