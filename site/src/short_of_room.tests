// The saved history gives way when the browser's storage is nearly full.
import test_tabs { BrowserTab, css, open_blank_tab, open_tab, wait }
import ./helpers { drawn_cells, enter, paint_dots }
import ./rules/patterns { Pattern }
import ./save_helpers { damaged_mask }

with test_tabs

// A site's keys and values share 5 MB. At the first save, Stet takes some for a note of the build,
// which a test can't see. That's a few bytes less than this allows for it.
const quota = 5 * 1024 * 1024 - 112

// What each save takes, with its key. The kept mask is named "Mask 1".
const mask_room = 16_390
const setup_room = 187
const shelf_room = 16_420

const long_name = "The one for Sirius B, in March"
const warning = "Your changes couldn't be saved on this device."

fn free_room(tab: BrowserTab) -> Int {
  quota - tab.stored_keys(:local).sum(key => key.size + (tab.stored(:local, key)?.size else 0))
}

fn leave_room(tab: BrowserTab, room: Int) {
  tab.store(:local, "junk", "x".repeat(free_room(tab) - "junk".size - room))
}

fn open_with_room(room: Int) -> BrowserTab {
  tab = open_blank_tab()
  leave_room(tab, room)
  tab.visit("/")
  tab
}

test "with room for just the mask, the observation and a kept mask, all three are saved" {
  set_time_limit(120s)
  tab = open_with_room(mask_room + setup_room + shelf_room)
  painted = paint_dots(tab, 25)[25]
  tab.click("Keep")
  enter(tab, "Telescope", "150")
  expect free_room(tab) == 0 and not tab.is_visible(warning)
  tab.reload()
  expect drawn_cells(tab) == painted and tab.value("Telescope") == "150"
  tab.click("Solid card")
  tab.click("Edit Mask 1")
  expect drawn_cells(tab) == painted

  // There really was no more room.
  enter(tab, "Name of Mask 1", long_name)
  expect tab.is_visible(warning)
}

test "each kind of save takes its room from the history, which keeps what's left" {
  set_time_limit(120s)
  tab = open_tab("/")
  tab.click("Keep")
  for _ in 0..10 {
    for label in ["Segments", "Cat's eye"] { tab.click(label) }
  }

  leave_room(tab, 0)
  change = each("observe", "keep", "rename")
  match change {
    "observe" => enter(tab, "Separation", "7.25")
    "keep" => tab.click("Keep")
    else => enter(tab, "Name of Hexagon", long_name)
  }

  expect not tab.is_visible(warning)
  tab.reload()
  expect tab.value("Separation") == if change == "observe" { "7.25" } else { "6" }
  expect tab.count(css(".entry input")) == if change == "keep" { 2 } else { 1 }
  expect tab.is_visible("Name of {long_name}") == (change == "rename")
  tab.click("Undo")
  expect drawn_cells(tab) == Pattern.segments.mask().cells
}

test "a mask that's saved in place of a damaged one takes its room from the history" {
  tab = open_tab("/")
  for _ in 0..10 {
    for label in ["Segments", "Cat's eye"] { tab.click(label) }
  }

  tab.store(:local, "mask", damaged_mask)
  leave_room(tab, 0)
  tab.click("Solid card")
  tab.reload()
  expect drawn_cells(tab) == Pattern.solid.mask().cells
}

test "the nearest steps are saved, and the tab has them all until it's reloaded" {
  set_time_limit(120s)

  // Each of these masks packs into a little over 1,000 bytes, so the latest and three more fit.
  tab = open_with_room(mask_room + 4_500)
  masks = paint_dots(tab, 8)
  is_reloaded = each(false, true)
  if is_reloaded { tab.reload() }
  for dot in reverse (if is_reloaded { 5 } else { 0 })..8 {
    tab.click("Undo")
    expect drawn_cells(tab) == masks[dot]
  }

  expect tab.is_disabled("Undo") and not tab.is_visible(warning)
}

test "with no room for a history, Undo still doesn't jump over another tab's change" {
  set_time_limit(120s)
  (first, second) = (open_with_room(mask_room), open_tab("/"))
  first.click("Segments")
  second.click("Cat's eye")
  wait(10ms)
  expect first.is_disabled("Undo")
  second.click("Undo")
  wait(10ms)
  expect [first, second].all(tab => drawn_cells(tab) == Pattern.segments.mask().cells)
}

test "a tab that couldn't save its mask doesn't jump over what another has saved since" {
  set_time_limit(120s)
  (first, second) = (open_with_room(1_000), open_tab("/"))
  first.click("Segments")
  expect first.is_visible(warning)
  first.store(:local, "junk", none)
  second.click("Cat's eye")
  wait(10ms)
  expect drawn_cells(first) == Pattern.cats_eye.mask().cells
  for pattern in [Pattern.segments, Pattern.hexagon] {
    first.click("Undo")
    wait(10ms)
    expect [first, second].all(tab => drawn_cells(tab) == pattern.mask().cells)
  }
}

test "a tab that couldn't save its mask drops its stroke when another saves one" {
  set_time_limit(120s)
  (first, second) = (open_with_room(1_000), open_tab("/"))
  first.click("Segments")
  first.focus(css("#opening"))
  for key in ["c", "space", "shift+up"] { first.press(key) }

  expect drawn_cells(first) != Pattern.segments.mask().cells
  first.store(:local, "junk", none)
  second.click("Cat's eye")
  wait(10ms)
  expect [first, second].all(tab => drawn_cells(tab) == Pattern.cats_eye.mask().cells)
  first.click("Undo")
  expect drawn_cells(first) == Pattern.segments.mask().cells
}

test "Undo and Redo go on working if the browser stops saving" {
  tab = open_tab("/")
  tab.click("Segments")
  tab.set_storage_full(true)
  for step in ["Cat's eye", "Solid card", "Undo", "Undo", "Undo", "Redo"] { tab.click(step) }

  expect drawn_cells(tab) == Pattern.segments.mask().cells
}
