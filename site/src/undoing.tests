// Undo and Redo, through reloads and between tabs.
import random
import test_tabs { BrowserTab, open_tab, wait }
import ./helpers { drag_on_opening, drawn_cells }
import ./rules/mask { Shade }
import ./rules/patterns { Pattern }

with test_tabs

const hexagon = Pattern.hexagon.mask().cells

fn paint_strut(tab: BrowserTab) { drag_on_opening(tab, (0.0, 0.0), (50.0, 30.0)) }

test "a painted mask that a pattern replaced is brought back by Undo after a reload" {
  tab = open_tab("/")
  paint_strut(tab)
  painted = drawn_cells(tab)
  tab.click("Cat's eye")
  tab.reload()
  expect tab.is_enabled("Undo")
  tab.click("Undo")
  expect drawn_cells(tab) == painted and painted != hexagon
  tab.click("Undo")
  expect drawn_cells(tab) == hexagon and tab.is_disabled("Undo")

  tab.reload()
  tab.click("Redo")
  tab.click("Redo")
  expect drawn_cells(tab) == Pattern.cats_eye.mask().cells and tab.is_disabled("Redo")
}

// What she expects of Undo and Redo, which has nothing to do with tabs or reloads.
data Expected {
  shown: List<Shade> = hexagon,
  undos: List<List<Shade>> = [],
  redos: List<List<Shade>> = [],
}

fn Expected.change(edit self, cells: List<Shade>) {
  if cells == @shown { return }
  @undos.push(replace(edit @shown, cells))
  @redos.clear()
}

fn Expected.undo(edit self) { @redos.push(replace(edit @shown, @undos.pop() else return)) }

fn Expected.redo(edit self) { @undos.push(replace(edit @shown, @redos.pop() else return)) }

fn Expected.check(self, tab: BrowserTab) {
  expect drawn_cells(tab) == @shown
  expect tab.is_disabled("Undo") == @undos.is_empty()
  expect tab.is_disabled("Redo") == @redos.is_empty()
}

test "every change can be undone and redone in order, whatever reloads or tabs come between" {
  set_time_limit(120s)
  var rng = random.new(each(1, 2, 3)), expected = Expected {}
  var tabs = [open_tab("/"), open_tab("/")]
  for _ in 0..30 {
    edit tab = tabs[rng.below(2)]
    match rng.below(12) {
      0 | 1 => {
        pattern = Pattern.all[rng.below(Pattern.all.size)]
        tab.click(pattern.label)
        expected.change(pattern.mask().cells)
      }
      2..=4 => {
        tab.click(Shade.all[rng.below(Shade.all.size)].label)
        drag_on_opening(tab, (-40.0, 80.0 * rng.float() - 40.0), (40.0, 0.0))
        expected.change(drawn_cells(tab))
      }
      5..=7 => {
        tab.press("ctrl+z")
        expected.undo()
      }
      8 | 9 => {
        tab.press("ctrl+shift+z")
        expected.redo()
      }
      10 => tab.reload()
      else => {
        tab.close()
        tab = open_tab("/")
      }
    }

    wait(10ms)
    for each_tab in tabs { expected.check(each_tab) }
  }

  for tab in tabs { tab.close() }

  last = open_tab("/")
  while not expected.undos.is_empty() {
    expected.check(last)
    last.click("Undo")
    expected.undo()
  }

  expected.check(last)
}
