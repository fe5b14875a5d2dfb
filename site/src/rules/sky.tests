expect resolution(200).is_near(0.5672, 0.0001)
expect Companion { separation: 5.0, bearing: 0, faintness: 7.5 }.contrast().is_near(0.001, 1e-12)

test "a companion has a place only while it's within reach" {
  companion = Companion { separation: 22.6, bearing: 10, faintness: 5.0 }
  expect companion.place(200) is some(place) and place.distance.is_near(39.84, 0.01)
  expect companion.place(201) is none
}
