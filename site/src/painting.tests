import test_tabs { BrowserTab, css, open_tab }
import ./helpers { drag_on_opening, drawn_at, drawn_cells, point_at_opening }
import ./rules/mask { Mask }

with test_tabs

const bare = Mask.filled(:clear).cells

fn open_bare() -> BrowserTab {
  tab = open_tab("/")
  tab.click("No mask")
  tab
}

test "a strut is painted where it's dragged, and is one step to undo and redo" {
  tab = open_bare()
  drag_on_opening(tab, (10.0, -20.0), (40.0, -20.0))
  expect [42, 43, 44, 45].map(row => drawn_at(tab, 90, row)) == [:clear, :blocked, :blocked, :clear]
  expect drawn_cells(tab).count(it => it == :clear) == 12_892 - 2 * 32

  with_strut = drawn_cells(tab)
  tab.click("Undo")
  expect drawn_cells(tab) == bare
  tab.click("Redo")
  expect drawn_cells(tab) == with_strut and tab.is_disabled("Redo")
}

test "moving without pressing paints nothing, and a stroke that changes nothing isn't a step" {
  tab = open_tab("/")
  point_at_opening(tab, 0.0, 0.0)
  point_at_opening(tab, 9.0, 9.0)
  drag_on_opening(tab, (0.0, -62.0), (5.0, -62.0))
  expect tab.is_disabled("Undo")
}

test "a stroke that's let go outside the drawing ends there" {
  tab = open_bare()
  drag_on_opening(tab, (0.0, 0.0), (120.0, 0.0))
  point_at_opening(tab, 0.0, 40.0)
  expect drawn_at(tab, 127, 64) == :blocked and drawn_at(tab, 64, 90) == :clear
}

test "a second finger doesn't disturb a stroke, and a canceled touch leaves no mark" {
  tab = open_bare()
  tab.finger_down(css("#opening"), 0.0, 0.0)
  tab.finger_move(css("#opening"), 60.0, 0.0)
  so_far = drawn_cells(tab)
  tab.finger_down(css("#opening"), 0.0, 50.0, finger: 2)
  tab.finger_move(css("#opening"), 0.0, 60.0, finger: 2)
  tab.finger_up(finger: 2)
  expect drawn_cells(tab) == so_far and so_far != bare
  tab.cancel_touch()
  expect drawn_cells(tab) == bare
}
