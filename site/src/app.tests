import test_tabs { css, open_tab, wait }
import ./helpers { drawn_cells, sky_color }
import ./rules/patterns { Pattern }

with test_tabs

test "choosing a pattern draws its cells, and marks it as the one in use" {
  tab = open_tab("/")
  for pattern in Pattern.all {
    tab.click(pattern.label)
    expect drawn_cells(tab) == pattern.mask().cells
    expect tab.texts(css(".patterns [aria-pressed=true]")) == [pattern.label]
  }
}

test "the star's center is white through the bare telescope, and black through a solid card" {
  tab = open_tab("/")
  tab.click("No mask")
  wait(1s)
  expect sky_color(tab, 0.0, 0).g == 255
  tab.click("Solid card")
  wait(1s)
  expect sky_color(tab, 0.0, 0).g == 0
}
