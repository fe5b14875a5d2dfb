import test_tabs { css, open_tab, wait }
import ./helpers { drawn_cells, sky_color }
import ./rules/patterns { Pattern }

with test_tabs

test "choosing a pattern draws its cells, and marks it as the one in use" {
  tab = open_tab("/")
  for pattern in Pattern.all {
    tab.click(pattern.label)
    expect drawn_cells(tab) == pattern.mask().cells
    expect tab.attribute(css(".patterns [aria-pressed=true]"), "aria-label") == pattern.label
    expect tab.has_text(css(".patterns [aria-pressed=true]"), pattern.label)
  }
}

test "the two strut patterns say that they're on the card" {
  tab = open_tab("/")
  expect tab.count(css(".patterns small")) == 2
  for label in ["Four struts", "Three struts"] { expect tab.has_text(label, "on the card") }
}

test "the star's center is white through the bare telescope, and black through a solid card" {
  tab = open_tab("/")
  tab.click("No mask")
  wait(1s)
  expect sky_color(tab, 0.0, 0).g == 255
  tab.click("Solid card")
  wait(1s)
  expect sky_color(tab, 0.0, 0).g == 0
}

test "help opens by its button or its key, and Escape closes it" {
  tab = open_tab("/")
  tab.click("How it works")
  expect tab.is_visible("What's left out")
  tab.press("escape")
  expect not tab.is_visible("What's left out")
  tab.press("?")
  expect tab.is_visible("What's left out")
}

test "the page fits a phone, and shows the star beside the mask there" {
  tab = open_tab("/")
  tab.click("Keep")
  wait(100ms)
  expect not tab.is_visible(css(".panel:first-child .peek"))
  tab.resize(360, 740)
  expect not tab.overflows_horizontally(css("html"))
  expect tab.is_visible(css(".panel:first-child .peek"))
}

test "every tip on the page is on something that the keyboard can reach" {
  tab = open_tab("/")
  tab.click("Keep")
  wait(100ms)
  expect tab.count(css("[data-tip]")) > 20

  // A label may repeat its input's tip, for the pointer.
  expect tab.texts(css("[data-tip]:not(button, input, [tabindex='0'], label:has([data-tip]))"))
    == []
}

test "random clicking and typing never breaks the page" {
  set_time_limit(120s)
  tab = open_tab("/")
  tab.run_random_steps(60)
}
