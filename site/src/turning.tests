import test_tabs { BrowserTab, css, open_tab, wait }
import ./helpers {
  charted, drag_on_opening, drawn_at, enter, has_style, sky_color, turn_to, verdict,
}
import ./rules/mask { Mask }
import ./rules/patterns { Pattern }
import ./rules/slow_optics { summed_glare }
import ./save_helpers { save_from_other_tab }

with test_tabs

// The page opens with a hexagon, and a companion that's 6 arcseconds out on a bearing of 60°.
const distance = 6.0 / 0.56723

fn open_page() -> BrowserTab {
  tab = open_tab("/")
  wait(100ms)
  tab
}

fn number(tab: BrowserTab, selector: Str, attribute: Str) -> F64 {
  tab.attribute(css(selector), attribute)?.to_float() else panic("{selector} has no {attribute}")
}

test "the companion starts behind a spike, and the recommended turn brings it out" {
  tab = open_page()
  expect verdict(tab) == "Lost in the glare"
  expect tab.texts(css(".recommendation b")) == ["The least glare is at 145°."]
  expect tab.has_text(css(".recommendation"), "The companion would be 14× the glare.")
  expect number(tab, "circle.now", "cx") == 0.0
  tab.click("Turn to 145°")
  wait(1s)
  expect number(tab, "circle.now", "cx") == 290.0
  expect verdict(tab) == "Clear of the glare" and tab.is_disabled("At its best")
  expect tab.has_text(css(".verdict p"), "At 145°, the companion is 14× as bright")
  expect tab.texts(css(".budget dd")).last() == "18.7%"
  expect tab.value("Rotation") == "145"
  expect tab.attribute(css("#opening .turned"), "transform") == "rotate(-145)"

  // The spike that pointed north now points to 145°.
  expect sky_color(tab, 0.7, 145).r > 70 and sky_color(tab, 0.7, 0).r < 20
}

test "the figures and the chart agree with the sum of the cells' waves" {
  tab = open_page()
  hexagon = Pattern.hexagon.mask()
  signal = 0.0001 * summed_glare(hexagon, 0.0, 0)
  expect tab.texts(css("#chart .power")) == ["10⁻⁶", "10⁻⁵", "10⁻⁴", "10⁻³"]
  (companion, clear) = (charted(tab, ".signal"), charted(tab, "#chart .clear"))
  for rotation in 0..180 {
    expect (companion[rotation] / signal).is_near(1.0, 0.01)
    expect (clear[rotation] * 3.0 / signal).is_near(1.0, 0.01)
  }

  glares = charted(tab, ".curve")
  expect glares.size == 180 and glares.min() == glares[145] and number(tab, ".best", "cx") == 290.0
  for rotation in [0, 7, 100, 145] {
    expect (glares[rotation] / summed_glare(hexagon, distance, 60 - rotation)).is_near(1.0, 0.01)
  }

  turn_to(tab, 145)
  least = summed_glare(hexagon, distance, 60 - 145)
  expect tab.texts(css(".verdict p")) == [
    "At 145°, the companion is {(signal / least).floor()}× as bright as the glare on it. "
      + "That glare is {(least * 1e6).to_fixed(1)}×10⁻⁶ of the unmasked star's peak.",
  ]
}

test "a companion that only just outshines its glare is on the edge" {
  tab = open_page()
  tab.click("No mask")
  wait(100ms)
  expect verdict(tab) == "On the edge of being seen"
}

test "a round mask is said to gain little from turning" {
  tab = open_page()
  tab.click("Soft edge")
  wait(100ms)
  expect tab.has_text(css(".recommendation"), "Turning this mask makes little difference.")
  tab.click("Hexagon")
  wait(100ms)
  expect not tab.has_text(css(".recommendation"), "little difference")
}

test "an all-clear mask is studied at 0° wherever the slider is, and no rotation is recommended" {
  tab = open_page()
  tab.click("No mask")
  enter(tab, "Separation", "17")
  enter(tab, "Fainter by", "12.8")
  picture = [0, 33, 60, 105].map(degrees => sky_color(tab, 0.8, degrees))
  for rotation in [0, 45, 179] {
    turn_to(tab, rotation)
    expect verdict(tab) == "On the edge of being seen"
    expect tab.has_text(css(".verdict p"), "With no mask, the companion is 2.9× as bright")
    expect [0, 33, 60, 105].map(degrees => sky_color(tab, 0.8, degrees)) == picture
  }

  expect Set.of(charted(tab, ".curve").map(it => it.bits())).size == 1
  expect tab.count(css(".recommendation, #chart .best")) == 0
  expect tab.attribute(css("#chart"), "aria-label") == "The glare at each rotation"
  expect tab.texts(css(".entry strong")) == ["On the edge of being seen"]
  expect tab.texts(css(".entry dt")) == ["Glare", "Companion ÷ glare", "Light sacrificed"]
  expect tab.texts(css(".entry dd"))[1..] == ["2.9×", "0.0%"]
  tab.click("Print template")
  expect not tab.has_text(css("dialog"), "on the dial")
  tab.set_printing(true)
  expect tab.texts(css(".sheet p")) == List.filled(2, "The printed side faces the sky.")
}

test "the light in the image is what's let through, and the rest is sacrificed" {
  tab = open_page()
  tab.click("No mask")
  wait(100ms)
  expect tab.texts(css(".budget dd")) == ["100.0%", "100.0%", "0.0%"]

  // A disc of half the diameter covers a quarter of the opening, and this one stops three quarters.
  for choice in ["Disc", "25% light"] { tab.click(choice) }

  drag_on_opening(tab, (0.0, 0.0), (32.0, 0.0))
  wait(100ms)
  expect tab.texts(css(".budget dd")) == ["81.2%", "81.2%", "18.8%"]
  expect has_style(tab, ".meter div", "width: 81.2")
}

test "the light figures agree when the light is halfway between two tenths of a percent" {
  // Stopping three quarters of the light on a quarter of the opening leaves just 81.25%.
  mask = Mask.drawn(cell => if cell % 128 < 64 and cell / 128 < 64 { :dark } else { :clear })
  tab = open_page()
  save_from_other_tab(tab, mask)
  wait(100ms)
  expect tab.texts(css(".budget dd")) == ["81.2%", "81.2%", "18.8%"]
}

test "a solid card and a far companion each get an explanation, and no advice" {
  tab = open_page()
  expect tab.count(css(".recommendation")) == 1
  enter(tab, "Telescope", "600")
  enter(tab, "Separation", "8")
  expect verdict(tab) == "The companion is too far out" and tab.count(css(".recommendation")) == 0
  expect tab.has_text(css(".verdict"), "as far as 7.56")
  enter(tab, "Separation", "7.56")
  expect tab.count(css(".recommendation")) == 1
  tab.click("Solid card")
  wait(100ms)
  expect verdict(tab) == "No light gets through" and tab.count(css(".recommendation")) == 0
  expect tab.texts(css(".budget dd")) == ["0.0%", "0.0%", "100.0%"]
}

test "turning by hand stops a glide, and a glide ends at the best for the latest mask" {
  tab = open_page()
  tab.click("Turn to 145°")
  wait(200ms)
  tab.type("Rotation", "10")
  wait(1s)
  expect tab.value("Rotation") == "10"
  tab.click("Turn to 145°")
  wait(200ms)
  tab.click("Cat's eye")
  wait(1s)
  expect tab.is_disabled("At its best")
}

test "pressing the chart turns the mask, and paint then lands under the pointer" {
  tab = open_page()
  tab.click("No mask")
  wait(100ms)
  tab.point_at(css("#chart"), 180.0, 50.0)
  tab.pointer_down()
  tab.pointer_up()
  expect tab.value("Rotation") == "90"

  // A quarter turn counterclockwise has brought the mask's top to the left.
  drag_on_opening(tab, (-40.0, 0.0), (-40.0, 0.0))
  expect drawn_at(tab, 64, 24) == :blocked and drawn_at(tab, 24, 64) == :clear
}

test "scrolling a phone by swiping over the chart leaves the mask as it was turned" {
  tab = open_page()
  tab.resize(390, 700)
  tab.type("Rotation", "145")
  tab.finger_down(css("#chart"), 200.0, 200.0)
  tab.finger_move(css("#chart"), 200.0, 20.0)
  tab.finger_up()
  expect tab.value("Rotation") == "145"
}

test "only the least glare counts as the best, and every tested rotation can be chosen" {
  tab = open_page()
  for (rotation, is_best) in [(144, false), (145, true), (146, false), (179, false)] {
    turn_to(tab, rotation)
    expect tab.value("Rotation") == "{rotation}"
    expect tab.has_text(css(".verdict p"), "At {rotation}°,")
    expect tab.texts(css(".recommendation button"))
      == [if is_best { "At its best" } else { "Turn to 145°" }]
  }
}

// Where the middle of something is on the opening, in cells right of and below the opening's own.
fn on_opening(tab: BrowserTab, target: Str) -> (F64, F64) {
  (box, opening) = (tab.bounding_box(target), tab.bounding_box(css("#opening")))
  per_cell = opening.width / 156.0
  (
    (box.x + box.width / 2.0 - opening.x) / per_cell - 78.0,
    (box.y + box.height / 2.0 - opening.y) / per_cell - 78.0,
  )
}

fn is_at(found: (F64, F64), right: F64, down: F64) -> Bool {
  found.0.is_near(right, 0.5) and found.1.is_near(down, 0.5)
}

test "a turned mask is drawn where it's painted, and its arrow points to its rotation on the dial" {
  tab = open_page()
  for (name, right, down) in [
    ("N", 0.0, -75.0), ("E", -75.0, 0.0), ("S", 0.0, 75.0), ("W", 75.0, 0.0),
  ] {
    expect is_at(on_opening(tab, css("#opening text", text: name)), right, down)
  }

  expect is_at(on_opening(tab, css("#opening .index")), 0.0, -68.0)
  tab.type("Rotation", "90")
  expect is_at(on_opening(tab, css("#opening .index")), -68.0, 0.0)

  tab.click("50% light")
  drag_on_opening(tab, (20.0, -35.0), (20.0, -35.0))
  expect is_at(on_opening(tab, css("#opening .shade-half")), 20.0, -35.0)
}
