// What the page tests share.
import test_tabs { BrowserTab, TestColor, css, wait }
import ./rules/mask { Mask, Shade, cell_count }
import ./rules/svg_readers { fill_cells }
import ./save_helpers { earlier_setup, open_with }

pub const pixels_per_millimeter = 96.0 / 25.4

// The cells that a drawing on the page shows, read back from its paths.
pub fn drawn_cells(tab: BrowserTab, paths: Str = "#opening .shade") -> List<Shade> {
  var cells = List.filled(cell_count, Shade.blocked)
  for shade in [Shade.dark, Shade.half, Shade.pale, Shade.clear] {
    var path = tab.attribute(css("{paths}-{shade.name}"), "d") else ""

    // Only the opening's rows overlap. Any other drawing has to be exact.
    if paths.starts_with("#opening") { path = path.replace("v1.05H", "v1H") }
    fill_cells(edit cells, path, shade)
  }

  cells
}

// A round picture's color, toward a position angle, where a `share` of 1 is the picture's edge.
pub fn sky_color(
  tab: BrowserTab,
  share: F64,
  degrees: Int,
  picture: Str = "#eyepiece canvas",
) -> TestColor {
  radius = tab.bounding_box(css(picture)).width / 2.0
  angle = F64(degrees).to_radians()
  tab.color_at(
    css(picture),
    radius * (1.0 - share * angle.sin()),
    radius * (1.0 - share * angle.cos()),
  )
}

// Moves the pointer to a place on the opening, in cells right of and below its middle.
pub fn point_at_opening(tab: BrowserTab, x: F64, y: F64) { tab.point_at(css("#opening"), x, y) }

pub fn drag_on_opening(tab: BrowserTab, from: (F64, F64), to: (F64, F64)) {
  point_at_opening(tab, from.0, from.1)
  tab.pointer_down()
  point_at_opening(tab, to.0, to.1)
  tab.pointer_up()
}

pub fn drawn_at(tab: BrowserTab, column: Int, row: Int) -> Shade {
  drawn_cells(tab)[row * 128 + column]
}

// Types in an input, and waits for the star image to catch up.
pub fn enter(tab: BrowserTab, label: Str, text: Str) {
  tab.type(label, text)
  tab.press("enter")
  wait(100ms)
}

// Moves the slider, and waits in the same way.
pub fn turn_to(tab: BrowserTab, rotation: Int) {
  tab.type("Rotation", "{rotation}")
  wait(100ms)
}

// Opens the page with the mask so turned, enters the diameter, and opens the template.
pub fn open_template(diameter: Int, mask: Mask? = none, rotation: Int = 0) -> BrowserTab {
  tab = open_with(mask: mask, setup: earlier_setup(200, rotation))
  enter(tab, "Telescope", "{diameter}")
  tab.click("Print template")
  tab
}

pub fn has_style(tab: BrowserTab, selector: Str, part: Str) -> Bool {
  (tab.attribute(css(selector), "style") else "").contains(part)
}

// Paints a different dot each time, and returns the mask as it was before them and after each.
pub fn paint_dots(tab: BrowserTab, count: Int) -> List<List<Shade>> {
  var masks: List<List<Shade>> = [drawn_cells(tab)]
  for dot in 0..count {
    at = (F64(dot % 15 * 4 - 30), F64(dot / 15 * 4 + 10))
    drag_on_opening(tab, at, at)
    masks.push(drawn_cells(tab))
    expect masks[dot + 1] != masks[dot]
  }

  masks
}

// How far below the chart's top each point of one of its lines is.
pub fn chart_heights(tab: BrowserTab, line: Str) -> List<F64> {
  points = tab.attribute(css(line), "points") else ""
  points.split(' ').list().map(point => point.cut(',').1?.to_float() else panic("it's a point"))
}

// Reads "10⁻⁶" as -6.
fn exponent_of(power: Str) -> F64 {
  var digits = Text(power.cut_text("⁻").1 else panic("{power} isn't below 1"))
  for digit, mark in ["⁰", "¹", "²", "³", "⁴", "⁵", "⁶", "⁷", "⁸", "⁹"] {
    digits = digits.replace(mark, "{digit}")
  }

  -(digits.to_float() else panic("{power} isn't a power of ten"))
}

// The brightness at each point of one of the chart's lines, going by the labels on its axis.
pub fn charted(tab: BrowserTab, line: Str) -> List<F64> {
  powers = tab.texts(css("#chart .power"))
  (bottom, per_unit) = (exponent_of(powers[0]), F64(powers.size - 1) / 230.0)
  chart_heights(tab, line).map(height => 10.0.pow(bottom + (230.0 - height) * per_unit))
}

// A 25% secondary and four struts, 1 mm thick, one toward 0°.
pub fn enter_newtonian(tab: BrowserTab) {
  enter(tab, "Secondary", "25")
  enter(tab, "Struts", "4")
}

pub fn text_of(tab: BrowserTab, selector: Str) -> Text { tab.texts(css(selector)).join("") }

// The number that comes just before a mark, such as "×" or "%".
pub fn number_before(text: Str, mark: Str) -> F64 {
  text.cut_text(mark).0.split(' ').list().last()?.to_float() else panic("{text} has no {mark}")
}

pub fn verdict(tab: BrowserTab) -> Text { text_of(tab, ".verdict strong") }

// How many times as bright as its glare the companion is, as the mask is turned now.
pub fn margin_now(tab: BrowserTab) -> F64 { number_before(text_of(tab, ".verdict p"), "×") }
