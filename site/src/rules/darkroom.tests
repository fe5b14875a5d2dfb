import ./mask { Shade }
import ./models { glare_at_telescope, patchwork }
import ./patterns { Pattern }
import ./sky { Companion }

fn order_of(patterns: [Pattern]) -> Order {
  Order {
    masks: patterns.map(it => it.mask().digits()),
    setup: Setup {},
    width: 24,
    turns_to_best: true,
  }
}

test "a mask's study doesn't depend on its neighbors, or on what was studied before" {
  var darkroom = Darkroom()
  _ = darkroom.develop(order_of([:bare, :soft_edge, :hexagon]))
  patterns = [Pattern.hexagon, Pattern.solid, Pattern.bare, Pattern.hexagon]
  for at, found in darkroom.develop(order_of(patterns)) {
    var fresh = Darkroom()
    expect fresh.develop(order_of([patterns[at]])) == [found]
  }

  expect darkroom.images.size == 3
}

fn study_of(mask: Mask, setup: Setup) -> Study {
  var darkroom = Darkroom()
  darkroom.develop(Order { masks: [mask.digits()], setup, width: 24, turns_to_best: true })[0]
}

test "a lopsided card that's turned as advised has the least glare at the telescope" {
  set_time_limit(120s)
  (diameter, separation, bearing) = each((200, 6.0, 60), (90, 4.1, 359), (600, 7.5, 203))
  companion = Companion { separation, bearing, faintness: 5.0 }
  mask = patchwork(:clear, [:clear, :blocked, :half, :clear, :pale, :dark])
  found = study_of(mask, Setup { diameter, companion })
  advice = found.advice else panic("the companion is in reach")
  least = glare_at_telescope(mask, diameter, advice.best, companion)
  expect (to_share(advice.glares[advice.best]) / least).is_near(1.0, 0.01)

  // The second half turn isn't measured, so this shows that it has nothing better.
  for arrow in 7..360 by 35 {
    there = glare_at_telescope(mask, diameter, arrow, companion)
    expect (to_share(advice.glares[arrow % 180]) / there).is_near(1.0, 0.01)
    expect least <= 1.02 * there
  }
}

test "of rotations that tie, a study recommends the smallest" {
  found = study_of(Pattern.four_struts.mask(), Setup {})
  advice = found.advice else panic("the companion is in reach")
  expect advice.best < 90 and advice.glares[advice.best + 90] == advice.glares[advice.best]
  expect found.recommended() == advice.best and found.rotation == advice.best
}

test "a filter dims the companion as much as its glare, so it changes no verdict" {
  [bare, dimmed] = [Shade.clear, Shade.dark].map(it => study_of(Mask.filled(it), Setup {}))
    else panic("there are two")
  expect (F64(dimmed.signal) / F64(bare.signal)).is_near(0.25, 1e-6)
  margins = [bare, dimmed].filter_map(found => found.advice.map(it => found.reading(it, 0).margin))
  expect margins[0].is_near(margins[1], 1e-4)
}

test "nothing is recommended for a solid card, or for a companion that's out of reach" {
  expect study_of(Pattern.solid.mask(), Setup {}).recommended() is none
  far = Setup { companion: Companion { separation: 22.7, bearing: 0, faintness: 5.0 } }
  expect study_of(Pattern.hexagon.mask(), far).recommended() is none
}

// The gaps between the mirrors throw a short spectrum across the companion at 137°.
test "a far companion that has a grating's spectrum on it isn't called clear" {
  companion = Companion { separation: 20.4, bearing: 60, faintness: 15.0 }
  found = study_of(Pattern.segments.mask(), Setup { companion })
  advice = found.advice else panic("the companion is in reach")
  expect found.reading(advice, 137).verdict == :marginal
  expect to_share(advice.glares[137]).is_near(1.93e-7, 0.02e-7)
  expect 3 * advice.glares[advice.best] < 2 * advice.glares[137]
}
