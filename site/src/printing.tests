import test_tabs { BrowserTab, css, open_tab, wait }
import ./helpers {
  drag_on_opening, drawn_cells, enter, enter_newtonian, open_template, pixels_per_millimeter,
}
import ./rules/mask { Mask, Shade }
import ./rules/painting { painted }
import ./rules/patterns { Pattern }
import ./rules/svg_readers { cells_in_file, from_behind }
import ./save_helpers { open_with }

with test_tabs

const condition = "This holds if the telescope has no secondary and no struts, "
  + "or if they're painted on this mask and the tube turns with it."

// A mask that has every shade and no symmetry, turned so that the template has to turn it back.
fn open_painted() -> BrowserTab {
  tab = open_tab("/")
  tab.click("Soft edge")
  tab.type("Rotation", "40")
  tab.type("Width", "9")
  drag_on_opening(tab, (-5.0, 12.0), (60.0, -31.0))
  wait(100ms)
  tab
}

test "the preview, each sheet and the download all have exactly the painted cells, from the sky" {
  tab = open_painted()
  cells = drawn_cells(tab)
  tab.click("Print template")
  expect from_behind(drawn_cells(tab, "#card .ink")) == cells
  tab.click("Download SVG")
  [file] = tab.downloads() else panic("one file should be downloaded")
  expect file.name == "mask-200mm.svg" and from_behind(cells_in_file(file.text())) == cells

  tab.set_printing(true)
  expect from_behind(drawn_cells(tab, ".sheet:first-of-type .ink")) == cells
  expect from_behind(drawn_cells(tab, ".sheet:last-of-type .ink")) == cells
  expect tab.texts(css(".sheet:last-of-type .key li"))
    == ["Card", "Film, 25% light", "Film, 50% light", "Film, 75% light", "Cut out"]
}

test "on paper the sheets are full size, fit Letter and A4, and are all that shows" {
  tab = open_tab("/")
  tab.click("No mask")
  enter(tab, "Telescope", "360")
  tab.click("Print template")
  expect tab.has_text(css("dialog"), "Print 4 sheets")
    and not tab.is_visible(css(".sheet:last-of-type"))
  tab.set_printing(true)
  expect not tab.is_visible("Download SVG") and not tab.is_visible(css("#eyepiece"))
  expect tab.texts(css(".sheet header span")) == [
    "Sheet 1 of 4: row 1, column 1",
    "Sheet 2 of 4: row 1, column 2",
    "Sheet 3 of 4: row 2, column 1",
    "Sheet 4 of 4: row 2, column 2",
  ]
  expect tab.attribute(css(".sheet:nth-of-type(2) .tile"), "viewBox") == "190 0 190 190"

  opening = tab.bounding_box(css(".sheet:first-of-type .ink-clear"))
  expect (opening.width / pixels_per_millimeter).is_near(360.0, 0.05)
  expect (opening.height / pixels_per_millimeter).is_near(360.0, 0.05)
  for bar in tab.bounding_boxes(css(".measure")) {
    expect (bar.width / pixels_per_millimeter).is_near(100.0, 0.05)
  }
}

test "the tallest sheet, with the longest key and advice, fits between Letter's margins" {
  tab = open_painted()
  enter(tab, "Separation", each("6", "0.30000000000000004"))
  enter(tab, "Direction", "300")
  tab.click("Print template")
  tab.set_printing(true)
  expect tab.has_text(css(".sheet:first-of-type p"), condition)
  expect tab.bounding_box(css(".sheet:first-of-type")).height / pixels_per_millimeter < 259.0
}

test "the tallest sheet still fits with the longest sentence about the telescope" {
  set_time_limit(120s)
  tab = open_painted()
  for (label, entry) in [
    ("Separation", "0.30000000000000004"),
    ("Direction", "300"),
    ("Secondary", "18"),
    ("Struts", "3"),
    ("Strut thickness", "0.30000000000000004"),
    ("Strut direction", "300"),
  ] {
    enter(tab, label, entry)
  }

  tab.click("Print template")
  tab.set_printing(true)
  expect tab.has_text(css(".sheet:first-of-type p"), "one toward 300°. Turn only the card.")
  expect tab.bounding_box(css(".sheet:first-of-type")).height / pixels_per_millimeter < 259.0
}

test "the template is the card alone, and each sheet names the telescope after its rotation" {
  set_time_limit(120s)
  tab = open_tab("/")
  enter_newtonian(tab)
  for (label, entry, sentence) in [
    (
      "Struts",
      "4",
      "This holds with a 25% secondary and 4 struts, 1 mm thick, one toward 0°. Turn only the card.",
    ),
    ("Struts", "0", "This holds with a 25% secondary and no struts. Turn only the card."),
    ("Secondary", "35", "This holds with a 35% secondary and no struts. Turn only the card."),
    ("Secondary", "0", condition),
  ] {
    enter(tab, label, entry)
    best = tab.texts(css(".entry:nth-of-type(2) dd"))[0].replace("°", "")
    advice = "The printed side faces the sky. Turn {best} on the dial to the north, "
      + "for the least glare on a companion that's 6\u{2033} away toward 60°. "
      + sentence
    tab.click("Print template")
    tab.click("Download SVG")
    expect tab.texts(css("dialog ol li:last-of-type")) == [advice]
    tab.set_printing(true)
    expect tab.texts(css(".sheet p")) == [advice, advice]
    expect tab.count(css("dialog .obstruction")) == 0
    tab.set_printing(false)
    tab.click("Close")
  }

  files = tab.downloads().map(it => it.text())
  expect files == List.filled(4, files[3])
}

// Half of the card is open. At 0° the one strut lies wholly in that half, and at 180° outside it.
test "the dialog gives the light at the recommended rotation, or else at 0°, wherever the slider is" {
  set_time_limit(120s)
  tab = open_with(mask: Mask.drawn(cell => if cell / 128 < 64 { :clear } else { :blocked }))
  for (label, entry) in [("Struts", "1"), ("Strut thickness", "5"), ("Direction", "90")] {
    enter(tab, label, entry)
  }

  tab.type("Rotation", "10")
  for (separation, sacrificed) in [("6", "49.2%"), ("50", "50.8%")] {
    enter(tab, "Separation", separation)
    expect tab.texts(css(".entry:nth-of-type(2) dd")).last() == sacrificed
    tab.click("Print template")
    expect tab.has_text(css(".facts"), "The mask sacrifices {sacrificed} of the light.")
    tab.click("Close")
    tab.type("Rotation", "180")
  }
}

test "a template that's opened at once never gives the last telescope's rotation or light" {
  tab = open_tab("/")
  enter_newtonian(tab)
  (label, entry) = each(("Secondary", "40"), ("Struts", "3"), ("Strut direction", "30"))
  tab.type(label, entry)
  tab.press("enter")
  tab.click("Print template")
  expect not tab.has_text(css("dialog"), "on the dial")
  expect not tab.has_text(css("dialog"), "sacrifices")
  wait(100ms)
  expect tab.has_text(css("dialog"), "on the dial") and tab.has_text(css("dialog"), "sacrifices")
}

test "the template names the recommended rotation, if there is one" {
  tab = open_tab("/")
  wait(100ms)
  tab.press("ctrl+p")
  expect tab.has_text(css("dialog ol"), "Turn 145 on the dial to the north")
  expect tab.has_text(css(".facts"), "each cell is 1.6 mm. The mask sacrifices 18.7% of the light.")
  tab.click("Close")
  enter(tab, "Separation", "50")
  tab.click("Print template")
  expect not tab.has_text(css("dialog ol"), "on the dial")
}

test "the dialog and every sheet follow a rotation with its condition" {
  (diameter, count, best) = each((50, 1, 30), (200, 2, 145), (600, 12, 137))
  tab = open_template(diameter)
  advice = "The printed side faces the sky. Turn {best} on the dial to the north, "
    + "for the least glare on a companion that's 6\u{2033} away toward 60°. "
    + condition
  expect tab.texts(css("dialog ol li:last-of-type")) == [advice]
  tab.set_printing(true)
  expect tab.texts(css(".sheet p")) == List.filled(count, advice)
}

test "where no rotation is named, its condition is left out" {
  tab = open_tab("/")
  tab.click("Solid card")
  wait(100ms)
  tab.click("Print template")
  advice = "The printed side faces the sky."
  expect tab.texts(css("dialog ol li:last-of-type")) == [advice]
  tab.set_printing(true)
  expect tab.texts(css(".sheet p")) == [advice, advice]
}

test "a piece that nothing holds is pointed out, until a strut joins it to the rim" {
  tab = open_tab("/")
  tab.click("Disc")
  drag_on_opening(tab, (0.0, 0.0), (10.0, 0.0))
  expect tab.texts(css(".loose")) == ["1 piece would fall out. Add a strut to the rim."]
  tab.click("Print template")
  expect tab.count(css("dialog .loose")) == 1
  tab.click("Close")
  tab.click("Strut")
  drag_on_opening(tab, (0.0, 0.0), (0.0, -60.0))
  expect tab.count(css(".loose")) == 0
}

test "struts that reach the rim only through film are pointed out, until card joins them to it" {
  tab = open_with(mask: painted(Pattern.four_struts.mask(), :ring(58.0, 70.0), :half))
  warning = "1 piece would fall out. Add a strut to the rim."
  expect tab.texts(css(".loose")) == [warning]
  tab.click("Print template")
  expect tab.texts(css("dialog .loose")) == [warning]
  tab.click("Close")
  drag_on_opening(tab, (0.0, 0.0), (48.0, -48.0))
  expect tab.count(css(".loose")) == 0
}

test "a template that's opened at once never names the last mask's rotation" {
  tab = open_tab("/")
  wait(100ms)
  tab.click("Cat's eye")
  tab.click("Print template")
  expect not tab.has_text(css("dialog ol"), "145")
  wait(100ms)
  expect tab.has_text(css("dialog ol"), "Turn 150 on the dial")
}

test "a template that's opened at once never names the last companion's rotation" {
  tab = open_tab("/")
  wait(100ms)
  tab.type("Direction", "70")
  tab.press("enter")
  tab.click("Print template")
  working = "The printed side faces the sky. The rotation is still being worked out."
  expect tab.texts(css("dialog ol li:last-of-type")) == [working]
  wait(100ms)
  expect tab.texts(css("dialog ol li:last-of-type")) == [
    "The printed side faces the sky. Turn 155 on the dial to the north, "
      + "for the least glare on a companion that's 6\u{2033} away toward 70°. "
      + condition,
  ]
}

test "the template keeps its advice while the mask is gliding" {
  tab = open_tab("/")
  wait(100ms)
  tab.click("Turn to 145°")
  tab.click("Print template")
  always(() => tab.has_text(css("dialog ol"), "Turn 145 on the dial"), () => wait(100ms))
}

test "a sheet has the file's cut lines and inks, which match its key, and the mounting advice" {
  tab = open_painted()
  tab.click("Print template")
  tab.click("Download SVG")
  file = tab.downloads()[0].text()
  advice = tab.texts(css("dialog ol li:last-of-type"))
  tab.set_printing(true)
  sheet = ".sheet:last-of-type"
  expect tab.texts(css("{sheet} p")) == advice

  cuts = tab.attribute(css("{sheet} .cuts"), "d") else ""
  expect cuts.size > 1000 and file.contains("d=\"{cuts}\"")

  // The line is 0.15 mm wide, and a cell is 1.5625 mm.
  expect tab.attribute(css("{sheet} .cuts"), "stroke-width") == "0.096"
  expect file.contains(`stroke-width="0.096"`)
  for shade in [Shade.dark, Shade.half, Shade.pale, Shade.clear] {
    fill = tab.attribute(css("{sheet} .ink-{shade.name}"), "fill") else ""
    expect file.contains("id=\"{shade.name}\" fill=\"{fill}\"")
    expect tab.attribute(css("{sheet} .key li:nth-of-type({Int(shade) + 1}) rect"), "fill") == fill
  }
}

test "there's a step for trimming just when the card takes more than one sheet" {
  (diameter, count, next_step) = each(
    (170, "1 sheet", "Glue the template to card, and cut along the black lines."),
    (171, "2 sheets", "Trim the sheets at the dashed lines, and tape them edge to edge."),
  )
  tab = open_template(diameter)
  steps = tab.texts(css("dialog ol li"))
  expect steps[0].starts_with("Print {count} of") and steps[1] == next_step
  expect steps.any(it => it.contains("Trim")) == (diameter == 171)
}
