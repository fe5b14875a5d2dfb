// Openings that are round, whose figures are known from Airy's formula.
import test_tabs { BrowserTab, css, open_tab, wait }
import ./helpers { chart_heights, drag_on_opening, enter, text_of }

with test_tabs

const on_the_edge = "On the edge of being seen"

fn enter_companion(tab: BrowserTab, separation: Str, direction: Str, faintness: Str) {
  enter(tab, "Separation", separation)
  enter(tab, "Direction", direction)
  enter(tab, "Fainter by", faintness)
}

// Reads "10⁻⁶" as -6.
fn exponent_of(power: Str) -> F64 {
  var digits = Text(power.cut_text("⁻").1 else panic("{power} isn't below 1"))
  for digit, mark in ["⁰", "¹", "²", "³", "⁴", "⁵", "⁶", "⁷", "⁸", "⁹"] {
    digits = digits.replace(mark, "{digit}")
  }

  -(digits.to_float() else panic("{power} isn't a power of ten"))
}

// The glare and the companion's margin over it, at each rotation on the chart.
fn charted(tab: BrowserTab) -> List<(F64, F64)> {
  powers = tab.texts(css("#chart .power"))
  (bottom, per_unit) = (exponent_of(powers[0]), F64(powers.size - 1) / 230.0)
  (glares, signals) = (chart_heights(tab, ".curve"), chart_heights(tab, ".signal"))
  expect glares.size == 180
  List.filled_by(
    180,
    at => (
      10.0.pow(bottom + (230.0 - glares[at]) * per_unit),
      10.0.pow((glares[at] - signals[at]) * per_unit),
    ),
  )
}

fn expect_on_the_edge(tab: BrowserTab, wanted: F64, error: F64) {
  expect text_of(tab, ".verdict strong") == on_the_edge
  expect tab.texts(css(".entry strong")).all(it => it == on_the_edge)
  for (glare, margin) in charted(tab) {
    expect (glare / wanted).is_near(1.0, error) and 1.0 < margin < 3.0
  }
}

test "far out, a card that only blocks what the secondary does gets no mask's verdict" {
  set_time_limit(120s)
  (secondary, separation, faintness, glare, error) =
    each(("10", "19.3", "13.2", 1.14e-6, 0.1), ("30", "20", "13", 1.5e-6, 0.15))
  tab = open_tab("/")
  tab.click("No mask")
  enter(tab, "Secondary", secondary)
  enter_companion(tab, separation, "45", faintness)
  expect_on_the_edge(tab, glare, error)

  drag_on_opening(tab, (0.0, 0.0), (0.0, 0.0))
  wait(100ms)
  expect tab.count(css(".entry strong")) == 2 and text_of(tab, ".sacrificed") == "0.0%"
  expect_on_the_edge(tab, glare, error)
}

test "at the end of the reach, no mask has Airy's glare toward any direction" {
  tab = open_tab("/")
  tab.click("No mask")
  enter_companion(tab, "22", "0", "14")
  for direction in ["0", "14", "31", "45", "90", "207"] {
    enter(tab, "Direction", direction)
    expect_on_the_edge(tab, 7.0e-7, 0.15)
  }
}
