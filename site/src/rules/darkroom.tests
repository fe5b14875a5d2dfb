import ./brightness { to_share }
import ./mask { Shade }
import ./obstruction { Obstruction }
import ./patterns { Pattern }
import ./samples { patchwork }
import ./sky { Companion, on_star }
import ./slow_optics { Mounted, glare_at_telescope }

fn order_of(patterns: [Pattern]) -> Order {
  Order {
    masks: patterns.map(it => it.mask().digits()),
    setup: Setup {},
    width: 24,
    turns_to_best: true,
  }
}

test "a mask's study doesn't depend on its neighbors, or on what was studied before" {
  var darkroom = Darkroom()
  _ = darkroom.develop(order_of([:bare, :soft_edge, :hexagon]))
  patterns = [Pattern.hexagon, Pattern.solid, Pattern.bare, Pattern.hexagon]
  for at, found in darkroom.develop(order_of(patterns)) {
    var fresh = Darkroom()
    expect fresh.develop(order_of([patterns[at]])) == [found]
  }

  expect darkroom.kept.size == 3
}

test "a mask's study doesn't depend on the telescope that was studied before" {
  set_time_limit(120s)
  var darkroom = Darkroom()
  struts = Obstruction { struts: 4 }
  for setup in [
    Setup {},
    Setup { obstruction: struts },
    Setup { obstruction: struts, diameter: 100 },
    Setup { obstruction: Obstruction { ..struts, direction: 1 }, diameter: 100 },
    Setup { obstruction: Obstruction { thickness: 3.0 } },
  ] {
    found = darkroom.develop(Order { ..order_of([:hexagon]), setup })
    expect found == [study_of(Pattern.hexagon.mask(), setup)]
  }
}

fn study_of(mask: Mask, setup: Setup) -> Study {
  var darkroom = Darkroom()
  darkroom.develop(Order { masks: [mask.digits()], setup, width: 24, turns_to_best: true })[0]
}

test "a lopsided card that's turned as advised has the least glare at the telescope" {
  set_time_limit(120s)
  (diameter, separation, bearing) = each((200, 6.0, 60), (90, 4.1, 359), (600, 7.5, 203))
  companion = Companion { separation, bearing, faintness: 5.0 }
  mask = patchwork(:clear, [:clear, :blocked, :half, :clear, :pale, :dark])
  found = study_of(mask, Setup { diameter, companion })
  advice = found.advice else panic("the companion is in reach")
  best = advice.best else panic("light gets through")
  least = glare_at_telescope(mask, diameter, best, companion)
  expect (to_share(advice.reading(best).glare) / least).is_near(1.0, 0.01)

  // The second half turn isn't measured, so this shows that it has nothing better.
  for arrow in 7..360 by 35 {
    there = glare_at_telescope(mask, diameter, arrow, companion)
    expect (to_share(advice.reading(arrow).glare) / there).is_near(1.0, 0.01)
    expect least <= 1.02 * there
  }
}

test "behind any number of struts, the advice holds round the whole turn" {
  set_time_limit(120s)
  obstruction = Obstruction { secondary: 20, struts: each(0..5), thickness: 4.0, direction: 35 }
  setup = Setup { diameter: 150, obstruction }
  place = setup.place() else panic("the companion is in reach")
  mask = Mask.drawn(cell => if cell % 128 > 50 and cell / 128 < 75 { :clear } else { :blocked })
  found = study_of(mask, setup)
  advice = found.advice else panic("the companion is in reach")
  expect advice.measures.size == if obstruction.struts is 1 | 3 { 360 } else { 180 }

  advised = Mounted(mask, obstruction, 150, found.rotation)
  least = advised.glare(place)
  expect found.recommended() == found.rotation and found.light == found.advised_light
  expect found.light.is_near(advised.light, 0.001)
  for arrow in [found.rotation, 7, 95, 187, 275] {
    slow = Mounted(mask, obstruction, 150, arrow)
    (reading, there) = (advice.reading(arrow), slow.glare(place))
    expect (to_share(reading.glare) / there).is_near(1.0, 0.02) and least <= 1.04 * there
    expect (reading.margin * there / (0.0001 * slow.glare(on_star))).is_near(1.0, 0.02)
  }
}

test "an all-clear mask is studied at 0° on any telescope, even with the companion out of reach" {
  obstruction = Obstruction { secondary: each(0, 30), struts: each(0, 3) }
  companion = Companion { separation: each(6.0, 50.0), bearing: 0, faintness: 5.0 }
  var darkroom = Darkroom()
  setup = Setup { obstruction, companion, rotation: 45 }
  [found] = darkroom.develop(Order { ..order_of([:bare]), setup, turns_to_best: false })
    else panic("there's one mask")
  expect found == study_of(Mask.filled(:clear), setup.turned_to(0))
  expect found.recommended() is none and found.rotation == 0 and found.light == 1.0
}

test "of rotations that tie, a study recommends the smallest" {
  found = study_of(Pattern.four_struts.mask(), Setup {})
  advice = found.advice else panic("the companion is in reach")
  best = advice.best else panic("light gets through")
  expect best < 90 and advice.reading(best + 90).glare == advice.reading(best).glare
  expect found.recommended() == best and found.rotation == best
}

test "a filter dims the companion as much as its glare, so it changes no verdict" {
  [bare, dimmed] = [Shade.clear, Shade.dark].filter_map(
    it => study_of(Mask.filled(it), Setup {}).advice
  ) else panic("there are two")
  expect (F64(dimmed.measures[0].signal) / F64(bare.measures[0].signal)).is_near(0.25, 1e-6)
  expect bare.reading(0).margin.is_near(dimmed.reading(0).margin, 1e-4)
}

test "nothing is recommended for a solid card, or for a companion that's out of reach" {
  expect study_of(Pattern.solid.mask(), Setup {}).recommended() is none
  far = Setup { companion: Companion { separation: 22.7, bearing: 0, faintness: 5.0 } }
  expect study_of(Pattern.hexagon.mask(), far).recommended() is none
}

// The gaps between the mirrors throw a short spectrum across the companion at 137°.
test "a far companion that has a grating's spectrum on it isn't called clear" {
  companion = Companion { separation: 20.4, bearing: 60, faintness: 15.0 }
  found = study_of(Pattern.segments.mask(), Setup { companion })
  advice = found.advice else panic("the companion is in reach")
  expect advice.reading(137).verdict == :marginal
  slow = glare_at_telescope(Pattern.segments.mask(), 200, 137, companion)
  expect (to_share(advice.reading(137).glare) / slow).is_near(1.0, 0.01)
  expect 3 * advice.reading(found.rotation).glare < 2 * advice.reading(137).glare
}
