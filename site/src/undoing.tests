// Undo and Redo, through reloads and between tabs.
import test_tabs { BrowserTab, open_tab }
import ./helpers { drag_on_opening, drawn_cells }
import ./rules/patterns { Pattern }

with test_tabs

const hexagon = Pattern.hexagon.mask().cells

fn paint_strut(tab: BrowserTab) { drag_on_opening(tab, (0.0, 0.0), (50.0, 30.0)) }

test "a painted mask that a pattern replaced is brought back by Undo after a reload" {
  tab = open_tab("/")
  paint_strut(tab)
  painted = drawn_cells(tab)
  tab.click("Cat's eye")
  tab.reload()
  expect tab.is_enabled("Undo")
  tab.click("Undo")
  expect drawn_cells(tab) == painted and painted != hexagon
  tab.click("Undo")
  expect drawn_cells(tab) == hexagon and tab.is_disabled("Undo")

  tab.reload()
  tab.click("Redo")
  tab.click("Redo")
  expect drawn_cells(tab) == Pattern.cats_eye.mask().cells and tab.is_disabled("Redo")
}
