import random
import test_tabs { BrowserTab, css, open_tab, wait }
import ./helpers { drag_on_opening, drawn_cells, enter, has_style, sky_color }
import ./rules/mask { Mask }
import ./rules/patterns { Pattern }
import ./save_helpers { open_with, saved_shelf }

with test_tabs

fn keep(tab: BrowserTab, pattern: Str) {
  tab.click(pattern)
  tab.click("Keep")
  wait(100ms)
}

fn red_in_entry(tab: BrowserTab, number: Int, share: F64, degrees: Int) -> Int {
  sky_color(tab, share, degrees, picture: ".entry:nth-of-type({number}) canvas").r
}

test "each entry has its own figures, at its own best rotation" {
  tab = open_tab("/")
  keep(tab, "Hexagon")
  tab.click("Solid card")
  wait(100ms)
  expect tab.texts(css(".entry strong"))
    == ["On the edge of being seen", "Clear of the glare", "No light gets through"]
  expect tab.texts(css(".entry:nth-of-type(2) dd")) == ["145°", "2.7×10⁻⁶", "14×", "18.7%"]
  expect tab.texts(css(".entry:nth-of-type(3) dd")) == ["100.0%"]
  expect red_in_entry(tab, 2, 0.7, 145) > 70 and red_in_entry(tab, 2, 0.7, 0) < 20

  expect has_style(tab, ".entry:nth-of-type(2) .thumbnail", "-145deg")

  // The kept mask follows the companion.
  enter(tab, "Direction", "70")
  expect tab.texts(css(".entry:nth-of-type(2) dd")) == ["155°", "2.7×10⁻⁶", "14×", "18.7%"]
}

test "a filter's picture is dimmer than the bare one by just its loss, at every exposure" {
  tab = open_tab("/")
  for choice in ["No mask", "Disc", "25% light"] { tab.click(choice) }

  drag_on_opening(tab, (0.0, 0.0), (70.0, 0.0))
  tab.click("Keep")

  // A quarter of the light is 0.602 of a factor of ten, out of five and then of seven.
  for (exposure, levels) in [("6", 30.7), ("8", 21.9)] {
    tab.type("Exposure", exposure)
    wait(100ms)
    dimmed = red_in_entry(tab, 2, 0.25, 200)
    expect F64(red_in_entry(tab, 1, 0.25, 200) - dimmed).is_near(levels, 1.5)
    expect (sky_color(tab, 0.25, 200).r - dimmed).abs() <= 3
  }
}

test "a kept mask can be renamed and edited, and outlasts a reload" {
  tab = open_tab("/")
  keep(tab, "Cat's eye")
  expect not tab.is_visible("Keep")
  drag_on_opening(tab, (0.0, 0.0), (30.0, 0.0))
  tab.click("Keep")
  enter(tab, "Name of Mask 1", " For Sirius ")
  enter(tab, "Name of Cat's eye", "  ")
  tab.reload()
  expect tab.value("Name of For Sirius") == "For Sirius"
  tab.click("Edit Cat's eye")
  expect drawn_cells(tab) == Pattern.cats_eye.mask().cells
}

test "a removed mask can be put back in its place, but never twice" {
  tab = open_tab("/")
  keep(tab, "Hexagon")
  keep(tab, "Segments")
  tab.click("Remove Hexagon")
  expect tab.count(css(".entry input")) == 1
  tab.click("Put back")
  expect tab.value(css(".entry:nth-of-type(2) input")) == "Hexagon"

  tab.click("Remove Segments")
  tab.click("Keep")
  tab.click("Put back")
  expect tab.count(css(".entry input")) == 2
}

// A tab whose shelf has `count` masks, from "Kept 0" on, and whose bench has another.
fn open_shelf(count: Int) -> BrowserTab {
  kept = List.filled_by(count, number => {
    ("Kept {number}", Mask.drawn(cell => if cell == 8000 + number { :blocked } else { :clear }))
  })

  open_with(shelf: saved_shelf(kept))
}

test "a removed mask isn't lost if the shelf has filled up by the time it's put back" {
  set_time_limit(120s)
  tab = open_shelf(8)
  for step in ["Remove Kept 3", "Keep", "Put back"] { tab.click(step) }

  expect tab.is_visible("Put back") and tab.count(css(".entry input")) == 8
  expect tab.is_visible("Up to 8 masks can be kept. Remove one to put back Kept 3.")
  tab.click("Remove Hexagon")
  wait(1m)
  tab.click("Put back")
  expect tab.value(css(".entry:nth-of-type(5) input")) == "Kept 3"
}

fn kept_names(tab: BrowserTab) -> List<Text> {
  List.filled_by(
    tab.count(css(".entry input")),
    at => tab.value(css(".entry:nth-of-type({at + 2}) input")),
  )
}

// Removes a mask, takes up an offer to put one back, or keeps a pattern.
fn take_step(tab: BrowserTab, edit rng: random.Rng) {
  (names, offers) = (kept_names(tab), tab.count(css(".toast button", text: "Put back")))
  match rng.below(3) {
    0 if not names.is_empty() => tab.click("Remove {names[rng.below(names.size)]}")
    1 if offers > 0 => {
      offer = ".toast:nth-child({1 + rng.below(offers)} of :has(button + button))"
      tab.click(css("{offer} button", text: "Put back"))
    }
    else => {
      tab.click(Pattern.all[1 + rng.below(8)].label)
      if tab.is_visible("Keep") { tab.click("Keep") }
    }
  }
}

// No time passes here, so no offer runs out.
test "a mask that was ever kept is on the shelf, or can still be put back" {
  set_time_limit(120s)
  var rng = random.new(each(1, 2, 3, 4, 5))
  tab = open_shelf(8)
  var ever_kept = Set.of(kept_names(tab))
  for _ in 0..25 {
    take_step(tab, edit rng)
    (names, notices) = (kept_names(tab), tab.texts(css(".toast")))
    expect names.size <= 8 and Set.of(names).size == names.size
    for name in names { ever_kept.add(name) }
    for name in ever_kept {
      expect names.has(name) or notices.any(it => it.contains(name) and it.contains("Put back"))
    }
  }
}

test "two tabs keep masks on one shelf, which says when it's full" {
  set_time_limit(120s)
  tabs = [open_tab("/"), open_tab("/")]
  for at, pattern in Pattern.all[1..] { keep(tabs[at % 2], pattern.label) }

  tabs[0].click("Clear")
  drag_on_opening(tabs[0], (0.0, 0.0), (30.0, 0.0))
  tabs[0].click("Keep")
  expect tabs[0].is_visible("Up to 8 masks can be kept. Remove one first.")
  expect tabs.map(tab => tab.count(css(".entry input"))) == [8, 8]
}

test "the comparison agrees with the bench after the telescope, field and exposure change" {
  set_time_limit(120s)
  tab = open_tab("/")
  keep(tab, "Cat's eye")
  keep(tab, "Four struts")
  enter(tab, "Telescope", "120")
  tab.click("Close")
  tab.type("Exposure", "7")
  wait(100ms)
  legend = tab.texts(css("#comparison .legend li"))
  expect legend == ["10⁻⁷", "10⁻⁶", "10⁻⁵", "10⁻⁴", "10⁻³", "10⁻²", "10⁻¹"]

  for (number, name) in [(2, "Cat's eye"), (3, "Four struts")] {
    entry = ".entry:nth-of-type({number})"
    [best, glare, margin, lost] = tab.texts(css("{entry} dd")) else panic("there are four figures")
    tab.click("Edit {name}")
    tab.type("Rotation", best.replace("°", ""))
    wait(100ms)
    expect tab.is_disabled("At its best") and tab.texts(css(".sacrificed")) == [lost]
    expect tab.texts(css(".verdict p")) == [
      "At {best}, the companion is {margin} as bright as the glare on it. "
        + "That glare is {glare} of the unmasked star's peak.",
    ]

    // The two pictures come from different workers, and the smaller has pixels twice as wide.
    for degrees in 0..360 by 45 {
      large = sky_color(tab, 0.55, degrees)
      small = sky_color(tab, 0.55, degrees, picture: "{entry} canvas")
      expect [large.r - small.r, large.g - small.g, large.b - small.b].all(it => it.abs() <= 6)
    }
  }
}

test "Segments leaves the companion on the edge, and Bahtinov loses it" {
  tab = open_tab("/")
  for pattern in ["Segments", "Bahtinov"] { keep(tab, pattern) }

  expect tab.texts(css(".entry:nth-of-type(2) :is(strong, dd)"))
    == ["On the edge of being seen", "17°", "7.1×10⁻⁶", "2.4×", "40.2%"]
  expect tab.texts(css(".entry:nth-of-type(3) :is(strong, dd)"))
    == ["Lost in the glare", "134°", "9.7×10⁻⁶", "0.72×", "53.2%"]
}

test "just past the reach, each entry gives only the light that it sacrifices" {
  tab = open_tab("/")
  enter(tab, "Separation", "22.69")
  expect tab.texts(css(".verdict p")) == [
    "With a 200 mm telescope, glare can be worked out as far as 22.68\u{2033}. "
      + "Move the companion closer.",
  ]
  expect tab.texts(css(".entry strong")) == List.filled(2, "The companion is too far out")
  expect tab.texts(css(".entry :is(dt, dd)"))
    == ["Light sacrificed", "0.0%", "Light sacrificed", "18.7%"]
  enter(tab, "Separation", "22.68")
  expect tab.texts(css(".entry strong")) == List.filled(2, "Clear of the glare")
}

test "a painted mask takes the first free number, and a removed one is offered for ten seconds" {
  set_time_limit(120s)
  tab = open_tab("/")
  invitation = "Keep a mask, and it stays here while you paint the next."
  expect tab.is_visible(invitation)
  for end in [(30.0, 0.0), (0.0, 30.0)] {
    drag_on_opening(tab, (0.0, 0.0), end)
    tab.click("Keep")
  }

  expect kept_names(tab) == ["Mask 1", "Mask 2"] and not tab.is_visible(invitation)
  tab.click("Remove Mask 1")
  wait(9s)
  expect tab.is_visible("Put back")
  wait(2s)
  expect not tab.is_visible("Put back")
  drag_on_opening(tab, (0.0, 0.0), (-30.0, 0.0))
  tab.click("Keep")
  expect kept_names(tab) == ["Mask 2", "Mask 1"]
}
