import test_tabs { BrowserTab, css, open_tab, wait }
import ./helpers { drag_on_opening, drawn_at, drawn_cells, point_at_opening }
import ./rules/mask { Mask, Shade }

with test_tabs

const bare = Mask.filled(:clear).cells

fn open_bare() -> BrowserTab {
  tab = open_tab("/")
  tab.click("No mask")
  tab
}

test "a strut is painted where it's dragged, and is one step to undo and redo" {
  tab = open_bare()
  drag_on_opening(tab, (10.0, -20.0), (40.0, -20.0))
  expect [42, 43, 44, 45].map(row => drawn_at(tab, 90, row)) == [:clear, :blocked, :blocked, :clear]
  expect drawn_cells(tab).count(it => it == :clear) == 12_892 - 2 * 32

  with_strut = drawn_cells(tab)
  tab.click("Undo")
  expect drawn_cells(tab) == bare
  tab.click("Redo")
  expect drawn_cells(tab) == with_strut and tab.is_disabled("Redo")
}

test "moving without pressing paints nothing, and a stroke that changes nothing isn't a step" {
  tab = open_tab("/")
  point_at_opening(tab, 0.0, 0.0)
  point_at_opening(tab, 9.0, 9.0)
  drag_on_opening(tab, (0.0, -62.0), (5.0, -62.0))
  expect tab.is_disabled("Undo")
}

test "a stroke that's let go outside the drawing ends there" {
  tab = open_bare()
  drag_on_opening(tab, (0.0, 0.0), (120.0, 0.0))
  point_at_opening(tab, 0.0, 40.0)
  expect drawn_at(tab, 127, 64) == :blocked and drawn_at(tab, 64, 90) == :clear
}

test "a second finger doesn't disturb a stroke, and a canceled touch leaves no mark" {
  tab = open_bare()
  tab.finger_down(css("#opening"), 0.0, 0.0)
  tab.finger_move(css("#opening"), 60.0, 0.0)
  so_far = drawn_cells(tab)
  tab.finger_down(css("#opening"), 0.0, 50.0, finger: 2)
  tab.finger_move(css("#opening"), 0.0, 60.0, finger: 2)
  tab.finger_up(finger: 2)
  expect drawn_cells(tab) == so_far and so_far != bare
  tab.cancel_touch()
  expect drawn_cells(tab) == bare
}

test "the chosen tool, shade, width and symmetry all reach the stroke" {
  tab = open_bare()
  for choice in ["Brush", "50% light", "2-fold", "Mirror"] { tab.click(choice) }

  tab.type("Width", "1")
  expect tab.is_visible("1.6 mm")
  drag_on_opening(tab, (10.5, -30.5), (10.5, -30.5))
  expect drawn_cells(tab).count(it => it == :half) == 4
  for (column, row) in [(74, 33), (53, 33), (74, 94), (53, 94)] {
    expect drawn_at(tab, column, row) == :half
  }
}

test "Escape or Undo in the middle of a stroke takes back only that stroke" {
  tab = open_bare()
  point_at_opening(tab, 0.0, 0.0)
  tab.pointer_down()
  point_at_opening(tab, 30.0, 0.0)
  expect drawn_cells(tab) != bare
  tab.press(each("escape", "ctrl+z"))
  point_at_opening(tab, 40.0, 0.0)
  tab.pointer_up()
  expect drawn_cells(tab) == bare and tab.is_disabled("Redo")
}

test "a hole can be cut with the keyboard alone" {
  tab = open_tab("/")
  tab.click("Solid card")
  tab.focus(css("#opening"))
  for key in ["d", "c", "shift+up", "space", "right", "right", "right", "enter"] { tab.press(key) }

  // A circle of radius 3 round a corner holds the centers of 32 cells.
  expect drawn_cells(tab).count(it => it == :clear) == 32 and drawn_at(tab, 64, 56) == :clear
  tab.press("ctrl+z")
  expect drawn_cells(tab).all(it => it == :blocked)
}

test "a keyboard stroke ends when the focus leaves" {
  tab = open_bare()
  tab.focus(css("#opening"))
  for key in ["space", "shift+right", "tab"] { tab.press(key) }

  tab.click("Hexagon")
  tab.click("Undo")
  expect drawn_at(tab, 70, 64) == :blocked and drawn_at(tab, 64, 2) == :clear
}

test "the arrows reach the cells on both sides of the middle" {
  tab = open_bare()
  tab.click("Brush")
  tab.type("Width", "1")
  tab.focus(css("#opening"))
  for key in ["left", "left", "up", "up"] { tab.press(key) }
  for _ in 0..5 {
    for key in ["space", "space", "right", "down"] { tab.press(key) }
  }

  expect [63, 64].map(line => drawn_at(tab, line, line)) == [:blocked, :blocked]
}

test "a keyboard stroke goes on from where it was when the mouse leaves the opening" {
  tab = open_bare()
  point_at_opening(tab, 0.0, -40.0)
  tab.focus(css("#opening"))
  for key in ["b", "space", "right"] { tab.press(key) }

  tab.hover("Brush")
  for key in ["right", "space"] { tab.press(key) }

  expect drawn_at(tab, 64, 44) == :clear and drawn_at(tab, 66, 24) == :blocked
}

// Paints with the keyboard, away from the middle, and calls `meanwhile` before each move.
fn keyboard_stroke(tab: BrowserTab, meanwhile: fn()) -> List<Shade> {
  tab.click("No mask")
  tab.focus(css("#opening"))
  for key in ["shift+up", "shift+up", "space"] { tab.press(key) }
  for key in ["shift+right", "up", "shift+right"] {
    meanwhile()
    tab.press(key)
  }

  tab.press("space")
  drawn_cells(tab)
}

test "wherever the mouse wanders, a keyboard stroke paints the same cells" {
  tab = open_tab("/")
  tab.click(each("Brush", "Strut", "Disc", "Ring"))
  undisturbed = keyboard_stroke(tab, () => {})
  expect undisturbed != bare
  (on, off) = (css("#opening"), css("#sky"))
  routes: List<List<Text>> = [[on], [on, off], [off, on]]
  for places in routes {
    disturbed = keyboard_stroke(tab, () => {
      for place in places { tab.hover(place) }
    })

    expect disturbed == undisturbed
  }
}

// The tool and the shade.
fn chosen_pen(tab: BrowserTab) -> List<Text> {
  tab.texts(css(".toolbox > .segmented [aria-pressed=true]"))
}

test "keys choose the tool and the shade, and a blocked ring leaves its middle loose" {
  tab = open_bare()
  tab.focus(css("#opening"))
  tab.press("c")
  expect chosen_pen(tab) == ["Strut", "Clear"]
  for key in ["r", "x"] { tab.press(key) }

  expect chosen_pen(tab) == ["Ring", "Blocked"]
  drag_on_opening(tab, (20.0, 0.0), (30.0, 0.0))
  wait(100ms)
  expect tab.texts(css(".sacrificed")) == ["14.7%"]
  expect tab.texts(css(".loose")) == ["1 piece would fall out. Add a strut to the rim."]
  tab.press("s")
  expect chosen_pen(tab) == ["Strut", "Blocked"]
}

test "Mirror widens a strut from the middle by a cell if its width is odd" {
  tab = open_bare()
  (width, is_mirrored, cells) =
    each(("1", false, 1), ("3", false, 3), ("1", true, 2), ("3", true, 4), ("2", true, 2))
  tab.type("Width", width)
  if is_mirrored { tab.click("Mirror") }
  drag_on_opening(tab, (0.0, 0.0), (0.2, -64.0))
  drawn = drawn_cells(tab)
  for row in 0..64 {
    expect drawn[row * 128 + 58..row * 128 + 70].count(it => it == :blocked) == cells
  }
}
