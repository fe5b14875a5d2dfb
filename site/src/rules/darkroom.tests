import ./patterns { Pattern }

fn order_of(patterns: [Pattern]) -> Order {
  Order {
    masks: patterns.map(it => it.mask().digits()),
    setup: Setup {},
    width: 24,
    turns_to_best: true,
  }
}

test "a mask's study doesn't depend on its neighbors, or on what was studied before" {
  var darkroom = Darkroom()
  _ = darkroom.develop(order_of([:bare, :soft_edge, :hexagon]))
  patterns = [Pattern.hexagon, Pattern.solid, Pattern.bare, Pattern.hexagon]
  for at, found in darkroom.develop(order_of(patterns)) {
    var fresh = Darkroom()
    expect fresh.develop(order_of([patterns[at]])) == [found]
  }

  expect darkroom.images.size == 3
}
