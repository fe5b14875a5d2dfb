import test_tabs { BrowserTab, css, open_tab, wait }
import ./helpers { drag_on_opening, drawn_at, drawn_cells, enter, turn_to }
import ./rules/patterns { Pattern }
import ./save_helpers { damaged_mask }

with test_tabs

test "the mask and the observation outlast a reload" {
  tab = open_tab("/")
  drag_on_opening(tab, (0.0, 0.0), (50.0, 30.0))
  enter(tab, "Telescope", "150")
  enter(tab, "Separation", "7.25")
  tab.type("Rotation", "33")
  painted = drawn_cells(tab)
  tab.reload()
  expect drawn_cells(tab) == painted and painted != Pattern.hexagon.mask().cells
  expect ["Telescope", "Separation", "Rotation"].map(it => tab.value(it)) == ["150", "7.25", "33"]
}

test "damaged saves give way to the opening scene" {
  tab = open_tab("/")
  tab.store(:local, "mask", damaged_mask)
  tab.store(:local, "setup", `{"diameter": 0, "rotation": 999}`)
  tab.reload()
  wait(100ms)
  expect drawn_cells(tab) == Pattern.hexagon.mask().cells and tab.value("Telescope") == "200"
  expect tab.is_visible("Lost in the glare")
}

test "painting still works when the browser can't save" {
  tab = open_tab("/")
  tab.set_storage_full(true)
  drag_on_opening(tab, (0.0, 0.0), (30.0, 0.0))
  drag_on_opening(tab, (0.0, 0.0), (0.0, 30.0))
  tab.type("Rotation", "33")
  expect drawn_at(tab, 80, 64) == :blocked and drawn_at(tab, 64, 80) == :blocked
  expect tab.value("Rotation") == "33"
}

fn all_saved(tab: BrowserTab) -> List<Text?> {
  ["mask", "setup"].map(key => tab.stored(:local, key))
}

test "a drag on any drawing is saved if it's finished, and leaves no trace if it's interrupted" {
  tab = open_tab("/")
  tab.click("No mask")
  turn_to(tab, 145)
  drawing = css(each("#opening", "#chart", "#sky"))
  before = all_saved(tab)
  for is_finished in [false, true] {
    tab.finger_down(drawing, 10.0, 20.0)
    tab.finger_move(drawing, 50.0, 20.0)
    if is_finished { tab.finger_up() } else { tab.cancel_touch() }
    expect (all_saved(tab) != before) == is_finished
  }
}
