// The dial, as the browser lays it out. Places are in millimeters from the card's top left corner.
import test_tabs { BrowserTab, css }
import ./helpers { enter, open_template, pixels_per_millimeter }
import ./rules/samples { half_eye }
import ./rules/svg_readers { Corner, shapes_in }
import ./save_helpers { open_with }

with test_tabs

fn distance(a: Corner, b: Corner) -> F64 { (a.0 - b.0).hypot(a.1 - b.1) }

// The middle of each number on the card that's in `drawing`.
fn number_places(tab: BrowserTab, drawing: Str, size: F64) -> List<Corner> {
  card = tab.bounding_box(css("{drawing} .card-stock"))
  tab.bounding_boxes(css("{drawing} .dial text")).map(
    box => (
      (box.x + box.width / 2.0 - card.x) * size / card.width,
      (box.y + box.height / 2.0 - card.y) * size / card.height,
    )
  )
}

// With north at a number, this is how far the arrow is from north through east. The card is seen
// from the sky, so east is a quarter turn clockwise from north.
fn arrow_bearing(number: Corner, middle: F64) -> F64 {
  north = (number.0 - middle, number.1 - middle)
  east = (-north.1, north.0)

  // The arrow points straight up the card.
  (-east.1).atan2(-north.1).to_degrees().floor_mod(360.0)
}

test "with any number toward north, the arrow points that far from north through east" {
  set_time_limit(120s)
  (diameter, step) = each((50, 30), (99, 30), (100, 10), (200, 10), (600, 10))
  tab = open_template(diameter)
  (numbers, size) = (List.filled_by(360 / step - 1, at => step * (at + 1)), F64(diameter + 20))
  for drawing in ["#card", ".sheet:first-of-type", ".sheet:last-of-type"] {
    tab.set_printing(drawing != "#card")
    expect tab.texts(css("{drawing} .dial text")) == numbers.map(it => "{it}")
    for at, place in number_places(tab, drawing, size) {
      expect arrow_bearing(place, size / 2.0).is_near(F64(numbers[at]), 0.2)
    }
  }
}

test "90 is at the left, 180 at the bottom and 270 at the right" {
  tab = open_template(200)
  tab.set_printing(true)
  places = number_places(tab, ".sheet:first-of-type", 220.0)
  for (number, place) in [(90, (5.0, 110.0)), (180, (110.0, 215.0)), (270, (215.0, 110.0))] {
    expect distance(places[number / 10 - 1], place) < 0.3
  }
}

test "the numbers are large and black, and none touches another or the arrow" {
  diameter = each(50, 100)
  tab = open_template(diameter)
  tab.set_printing(true)
  expect tab.count(css(".sheet")) == 1 and tab.attribute(css(".sheet .dial"), "fill") == "black"

  // No number is wider than this one, which is level. None can reach farther than its corners do.
  level = tab.bounding_box(css(".sheet .dial text", text: "180"))
  expect level.width / pixels_per_millimeter > 6.0
  reach = level.width.hypot(level.height) / pixels_per_millimeter
  size = F64(diameter + 20)
  places = number_places(tab, ".sheet", size) + [(size / 2.0, 4.7)]
  for later, place in places {
    expect places[..later].all(earlier => distance(earlier, place) > reach)
  }
}

test "the download is the same size as ever, and has the sheets' dial" {
  tab = open_template(200)
  tab.click("Download SVG")
  file = tab.downloads()[0].text()
  expect file.contains(`width="220mm" height="220mm" viewBox="0 0 220 220"`)
  tab.set_printing(true)
  dial = ".sheet:first-of-type .dial"
  for name in ["transform", "font-family", "font-size", "font-weight", "text-anchor"] {
    expect file.contains(" {name}=\"{tab.attribute(css(dial), name) else "missing"}\"")
  }

  for part in ["ticks", "arrow"] {
    expect file.contains("id=\"{part}\" d=\"{tab.attribute(css("{dial} .{part}"), "d") else ""}\"")
  }

  expect file.lines().filter(it => it.starts_with("<text")).map(it => copy it)
    == List<Text>.filled_by(35, at => {
      number = css("{dial} text:nth-of-type({at + 1})")
      (y, turn) = (tab.attribute(number, "y") else "", tab.attribute(number, "transform") else "")
      "<text y=\"{y}\" transform=\"{turn}\">{10 * at + 10}</text>"
    })
}

// Checks that the sheets name a number, and that its tick is wholly on one of them, on the line
// from the card's middle to `toward`. Returns the tick's length.
fn named_tick(tab: BrowserTab, number: Int, sheet: Int, middle: F64, toward: Corner) -> F64 {
  tab.set_printing(true)
  expect tab.texts(css(".sheet p")).all(it => it.contains("Turn {number} on the dial to the north"))

  tile = ".sheet:nth-of-type({sheet}) .tile"
  expect tab.attribute(css("{tile} .dial"), "transform") == "translate({middle} {middle})"
  shown = tab.attribute(css(tile), "viewBox") else ""
  [left, top, width, height] =
    shown.split(' ').list().filter_map(it => it.to_float()) else panic("{shown} isn't a box")
  corners = shapes_in(tab.attribute(css("{tile} .ticks"), "d") else "")[number]
  for (right, down) in corners {
    expect left < middle + right < left + width and top < middle + down < top + height
    share = right.hypot(down) / distance((middle, middle), toward)
    expect distance((middle + right / share, middle + down / share), toward) < 0.2
  }

  distance(corners[0], corners[1])
}

test "the tick that the sheets name for the hexagon is where it should be" {
  expect named_tick(open_template(200), 145, 1, 110.0, (46.9, 200.1)).is_near(2.6, 0.01)
  large = open_template(600)
  expect named_tick(large, 137, 9, 310.0, (98.6, 536.7)).is_near(1.4, 0.01)
  expect large.texts(css(".sheet header span"))[8] == "Sheet 9 of 12: row 3, column 1"
}

test "behind three struts, the sheets name a number on the dial's second half" {
  set_time_limit(120s)
  tab = open_with(mask: half_eye())
  for (label, entry) in [
    ("Secondary", "25"),
    ("Struts", "3"),
    ("Strut thickness", "2"),
    ("Strut direction", "20"),
    ("Direction", "110"),
  ] {
    enter(tab, label, entry)
  }

  tab.click("Print template")
  expect named_tick(tab, 200, 2, 110.0, (147.6, 213.4)).is_near(2.6, 0.01)
  advice = "The printed side faces the sky. Turn 200 on the dial to the north, for the least glare "
    + "on a companion that's 6\u{2033} away toward 110°. This holds with a 25% secondary and "
    + "3 struts, 2 mm thick, one toward 20°. Turn only the card."
  expect tab.texts(css(".sheet p")) == [advice, advice]

  // This is the height between Letter's margins, and A4 has more.
  expect tab.bounding_boxes(css(".sheet")).all(it => it.height / pixels_per_millimeter < 259.0)
}

test "with the companion out of reach no number is named, and the dial is the same" {
  tab = open_template(200)
  tab.click("Download SVG")
  tab.set_printing(true)
  sheet = ".sheet:first-of-type"
  (ticks, places) = (tab.attribute(css("{sheet} .ticks"), "d"), number_places(tab, sheet, 220.0))
  tab.set_printing(false)
  tab.click("Close")
  enter(tab, "Separation", "50")
  tab.click("Print template")
  tab.click("Download SVG")
  expect tab.downloads()[1].text() == tab.downloads()[0].text()
  advice = "The printed side faces the sky."
  expect tab.texts(css("dialog ol li:last-of-type")) == [advice]
  tab.set_printing(true)
  expect tab.texts(css(".sheet p")) == [advice, advice]
  expect tab.attribute(css("{sheet} .ticks"), "d") == ticks
  found = number_places(tab, sheet, 220.0)
  expect found.size == 35
  for at, place in found { expect distance(place, places[at]) < 0.01 }
}

test "the dialog, the sheets, the file and the help all say that the print faces the sky" {
  tab = open_template(200)
  tab.click("Download SVG")
  var texts: List<Text> = [tab.downloads()[0].text(), tab.screen()]
  tab.set_printing(true)
  texts.push(tab.screen())
  tab.set_printing(false)
  tab.click("Close")
  tab.click("How it works")
  for text in texts + [tab.screen()] {
    expect text.contains("side faces the sky") and not text.contains("into the telescope")
  }
}
