import test_tabs { css, open_tab }
import ./helpers { drawn_cells }
import ./rules/patterns { Pattern }

with test_tabs

test "choosing a pattern draws its cells, and marks it as the one in use" {
  tab = open_tab("/")
  for pattern in Pattern.all {
    tab.click(pattern.label)
    expect drawn_cells(tab) == pattern.mask().cells
    expect tab.texts(css(".patterns [aria-pressed=true]")) == [pattern.label]
  }
}
