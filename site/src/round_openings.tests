// Openings that are round, whose figures are known from Airy's formula.
import test_tabs { BrowserTab, css, open_tab, wait }
import ./helpers { charted, drag_on_opening, enter, enter_newtonian, margin_now, text_of, verdict }
import ./rules/mask { Mask }
import ./rules/painting { painted }
import ./rules/point { Point }
import ./rules/samples { hole }
import ./save_helpers { open_with, save_from_other_tab }

with test_tabs

const on_the_edge = "On the edge of being seen"

fn enter_companion(tab: BrowserTab, separation: Str, direction: Str, faintness: Str) {
  enter(tab, "Separation", separation)
  enter(tab, "Direction", direction)
  enter(tab, "Fainter by", faintness)
}

// The companion's margin over its glare, at each rotation on the chart.
fn charted_margins(tab: BrowserTab) -> List<F64> {
  (glares, signals) = (charted(tab, ".curve"), charted(tab, ".signal"))
  expect glares.size == 180
  List.filled_by(180, at => signals[at] / glares[at])
}

fn expect_on_the_edge(tab: BrowserTab, wanted: F64, error: F64) {
  expect verdict(tab) == on_the_edge
  expect tab.texts(css(".entry strong")).all(it => it == on_the_edge)
  for glare in charted(tab, ".curve") { expect (glare / wanted).is_near(1.0, error) }
  for margin in charted_margins(tab) { expect 1.0 < margin < 3.0 }
}

test "far out, a card that only blocks what the secondary does gets no mask's verdict" {
  set_time_limit(120s)
  (secondary, separation, faintness, glare, error) =
    each(("10", "19.3", "13.2", 1.14e-6, 0.1), ("30", "20", "13", 1.5e-6, 0.15))
  tab = open_tab("/")
  tab.click("No mask")
  enter(tab, "Secondary", secondary)
  enter_companion(tab, separation, "45", faintness)
  expect_on_the_edge(tab, glare, error)

  drag_on_opening(tab, (0.0, 0.0), (0.0, 0.0))
  wait(100ms)
  expect tab.count(css(".entry strong")) == 2 and text_of(tab, ".sacrificed") == "0.0%"
  expect_on_the_edge(tab, glare, error)
}

test "at the end of the reach, no mask has Airy's glare toward any direction" {
  set_time_limit(120s)
  tab = open_tab("/")
  tab.click("No mask")
  enter_companion(tab, "22", "0", "14")
  for direction in ["0", "14", "31", "45", "90", "207"] {
    enter(tab, "Direction", direction)
    expect_on_the_edge(tab, 7.0e-7, 0.15)
  }
}

// The hole's center and radius are in cells.
fn open_hole(center: Point, radius: F64) -> BrowserTab {
  tab = open_with(mask: hole(center, radius))
  enter_companion(tab, "2.4", "60", "3.2")
  tab
}

fn expect_at_every_rotation(tab: BrowserTab, wanted: Str, least: F64, most: F64) {
  expect verdict(tab) == wanted and least <= margin_now(tab) <= most
  expect text_of(tab, ".entry:nth-of-type(2) strong") == wanted
  for margin in charted_margins(tab) { expect least <= margin <= most }
}

test "a 59 mm hole loses a companion that an 81 mm hole and no mask both show" {
  set_time_limit(120s)
  tab = open_tab("/")
  enter_companion(tab, "2.4", "60", "3.2")
  for choice in ["Solid card", "Clear", "Disc"] { tab.click(choice) }

  drag_on_opening(tab, (0.0, 0.0), (19.0, 0.0))
  wait(100ms)
  expect tab.texts(css(".budget dd"))[0] == "8.7%"
  expect_at_every_rotation(tab, "Lost in the glare", 0.7, 0.9)

  save_from_other_tab(tab, with_stray_cell())
  wait(100ms)
  expect_at_every_rotation(tab, "Lost in the glare", 0.7, 1.0)

  tab.click("Solid card")
  drag_on_opening(tab, (0.0, 0.0), (26.0, 0.0))
  wait(100ms)
  expect tab.texts(css(".budget dd"))[0] == "16.5%"
  expect_at_every_rotation(tab, "Clear of the glare", 3.3, 4.0)

  tab.click("No mask")
  wait(100ms)
  expect verdict(tab) == "Clear of the glare"
  expect margin_now(tab).is_near(55.0, 2.0)
}

// The hole of 19 cells, and one more cell near the rim.
fn with_stray_cell() -> Mask {
  painted(hole(Point {}, 19.0), :disc(Point { x: 61.5, y: 0.5 }, 0.5), :clear)
}

test "the 59 mm hole loses it between a Newtonian's struts too" {
  set_time_limit(120s)
  tab = open_hole(Point { x: -28.0, y: -28.0 }, 19.0)
  enter_newtonian(tab)
  expect tab.texts(css(".budget dd"))[0] == "9.4%"
  expect verdict(tab) == "Lost in the glare" and 0.7 <= margin_now(tab) <= 0.9
}

test "so does a hole of that size on a 600 mm telescope, as a 59 mm telescope does" {
  set_time_limit(120s)
  tab = open_hole(Point {}, 6.4)
  enter(tab, "Telescope", "600")
  expect_at_every_rotation(tab, "Lost in the glare", 0.7, 0.9)

  tab.click("No mask")
  enter(tab, "Telescope", "59")
  expect verdict(tab) == "Lost in the glare"
  expect margin_now(tab).is_near(0.8, 0.03)
}
