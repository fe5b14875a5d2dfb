// Undo and Redo, through reloads and between tabs.
import random
import test_tabs { BrowserTab, css, open_tab, wait }
import ./helpers { drag_on_opening, drawn_cells, paint_dots }
import ./rules/mask { Shade }
import ./rules/patterns { Pattern }
import ./save_helpers { earlier_setup, open_with, save_from_other_tab, saved_shelf }

with test_tabs

const hexagon = Pattern.hexagon.mask().cells

fn paint_strut(tab: BrowserTab) { drag_on_opening(tab, (0.0, 0.0), (50.0, 30.0)) }

test "a painted mask that a pattern replaced is brought back by Undo after a reload" {
  tab = open_tab("/")
  paint_strut(tab)
  painted = drawn_cells(tab)
  tab.click("Cat's eye")
  tab.reload()
  expect tab.is_enabled("Undo")
  tab.click("Undo")
  expect drawn_cells(tab) == painted and painted != hexagon
  tab.click("Undo")
  expect drawn_cells(tab) == hexagon and tab.is_disabled("Undo")

  tab.reload()
  tab.click("Redo")
  tab.click("Redo")
  expect drawn_cells(tab) == Pattern.cats_eye.mask().cells and tab.is_disabled("Redo")
}

test "twenty steps outlast a reload, and so does a new stroke's end to Redo" {
  set_time_limit(120s)
  tab = open_tab("/")
  masks = paint_dots(tab, 25)
  tab.reload()
  for stroke in reverse 5..=24 {
    tab.click("Undo")
    expect drawn_cells(tab) == masks[stroke]
  }

  paint_strut(tab)
  tab.reload()
  expect tab.is_disabled("Redo")
  tab.click("Undo")
  expect drawn_cells(tab) == masks[5]
}

test "Undo and Redo take the latest change, whichever tab made it" {
  (first, second) = (open_tab("/"), open_tab("/"))
  paint_strut(first)
  painted = drawn_cells(first)
  second.click("Solid card")
  first.click("Undo")
  wait(10ms)
  expect drawn_cells(first) == painted and drawn_cells(second) == painted
  second.click("Redo")
  wait(10ms)
  expect [first, second].all(tab => drawn_cells(tab) == Pattern.solid.mask().cells)
}

test "when two tabs paint at once, the stroke that ends first is the one step" {
  (first, second) = (open_tab("/"), open_tab("/"))
  first.focus(css("#opening"))
  for key in ["space", "shift+up"] { first.press(key) }

  paint_strut(second)
  painted = drawn_cells(second)
  wait(10ms)
  first.press("ctrl+p")
  first.press("escape")
  expect drawn_cells(first) == painted
  first.click("Undo")
  expect drawn_cells(first) == hexagon and first.is_disabled("Undo")
}

test "a tab that slept through another's changes never jumps over them" {
  other = open_tab("/", browser: "elsewhere")
  tab = open_tab("/")
  for it in [tab, other] { it.click("No mask") }
  for label in ["Segments", "Bahtinov"] { other.click(label) }
  for key in other.stored_keys(:local) {
    tab.store(:local, key, other.stored(:local, key), is_heard: false)
  }

  (steps, wanted) = each(
    (["Undo"].list(), Pattern.segments),
    (["Solid card", "Undo"].list(), Pattern.bahtinov),
    (["How it works", "Close", "Undo"].list(), Pattern.segments),
  )
  for step in steps { tab.click(step) }

  expect drawn_cells(tab) == wanted.mask().cells
}

test "Undo can't erase what a tab of an earlier build has painted" {
  tab = open_tab("/")
  tab.click("No mask")
  expect tab.is_enabled("Undo")
  save_from_other_tab(tab, Pattern.cats_eye.mask())
  wait(100ms)
  for _ in 0..2 {
    expect drawn_cells(tab) == Pattern.cats_eye.mask().cells and tab.is_disabled("Undo")
    tab.reload()
  }
}

test "an earlier build's saves open as they were, with no history or a damaged one" {
  tab = open_with(
    mask: Pattern.soft_edge.mask(),
    setup: earlier_setup(150, 0),
    shelf: saved_shelf([("Bahtinov", Pattern.bahtinov.mask())]),
    history: each(none, "", "nonsense", `1 {"masks":[],"at":7}`),
  )
  expect drawn_cells(tab) == Pattern.soft_edge.mask().cells and tab.value("Telescope") == "150"
  expect tab.is_disabled("Undo") and tab.is_disabled("Redo")

  tab.click("Edit Bahtinov")
  expect drawn_cells(tab) == Pattern.bahtinov.mask().cells
  tab.reload()
  tab.click("Undo")
  expect drawn_cells(tab) == Pattern.soft_edge.mask().cells
  expect tab.stored_keys(:local) == ["history", "mask", "setup", "shelf"]
}

// What she expects of Undo and Redo, which has nothing to do with tabs or reloads.
data Expected {
  shown: List<Shade> = hexagon,
  undos: List<List<Shade>> = [],
  redos: List<List<Shade>> = [],
}

fn Expected.change(edit self, cells: List<Shade>) {
  if cells == @shown { return }
  @undos.push(replace(edit @shown, cells))
  @redos.clear()
}

fn Expected.undo(edit self) { @redos.push(replace(edit @shown, @undos.pop() else return)) }

fn Expected.redo(edit self) { @undos.push(replace(edit @shown, @redos.pop() else return)) }

fn Expected.check(self, tab: BrowserTab) {
  expect drawn_cells(tab) == @shown
  expect tab.is_disabled("Undo") == @undos.is_empty()
  expect tab.is_disabled("Redo") == @redos.is_empty()
}

test "every change can be undone and redone in order, whatever reloads or tabs come between" {
  set_time_limit(120s)
  var rng = random.new(each(1, 2, 3)), expected = Expected {}
  var tabs = [open_tab("/"), open_tab("/")]
  for _ in 0..30 {
    edit tab = tabs[rng.below(2)]
    match rng.below(12) {
      0 | 1 => {
        pattern = Pattern.all[rng.below(Pattern.all.size)]
        tab.click(pattern.label)
        expected.change(pattern.mask().cells)
      }
      2..=4 => {
        tab.click(Shade.all[rng.below(Shade.all.size)].label)
        drag_on_opening(tab, (-40.0, 80.0 * rng.float() - 40.0), (40.0, 0.0))
        expected.change(drawn_cells(tab))
      }
      5..=7 => {
        tab.press("ctrl+z")
        expected.undo()
      }
      8 | 9 => {
        tab.press("ctrl+shift+z")
        expected.redo()
      }
      10 => tab.reload()
      else => {
        tab.close()
        tab = open_tab("/")
      }
    }

    wait(10ms)
    for each_tab in tabs { expected.check(each_tab) }
  }

  for tab in tabs { tab.close() }

  last = open_tab("/")
  while not expected.undos.is_empty() {
    expected.check(last)
    last.click("Undo")
    expected.undo()
  }

  expected.check(last)
}
