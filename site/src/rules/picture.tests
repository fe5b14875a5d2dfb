import ./brightness { to_share }
import ./mask { Mask }
import ./painting { Shape, painted }

// Each pixel is a quarter of a λ/D, and the star is between the middle four.
const alone = Scene { rotation: 0, place: none, contrast: 0.0, field: :middle, width: 192 }

fn green_at(picture: [u8], column: Int, row: Int) -> Int { picture[4 * (row * 192 + column) + 1] }

test "each color of a picture holds the light that the mask lets through" {
  mask = painted(Mask.filled(:pale), :disc(Point { x: 20.0, y: 5.0 }, 25.0), :blocked)
  image = StarImage.of(mask)
  camera = Camera(Scene { ..alone, rotation: 25, field: :wide, width: 352 })
  color = each(Color.red, Color.green, Color.blue)
  var total = 0.0
  for pixel in 0..352 * 352 { total += to_share(camera.light(image, pixel, color)) / 16.0 }

  // The bare telescope's light comes to 4/π in these units. About 1% falls outside the picture.
  expect 0.98 < total / (4.0 / 3.14159) / mask.light() < 1.002
}

test "a dimmer mask gives a dimmer picture, by the same number of levels everywhere" {
  bare = photograph(StarImage.of(Mask.filled(:clear)), alone, Scale(6))
  dimmed = photograph(StarImage.of(Mask.filled(:dark)), alone, Scale(6))

  // A quarter of the light is 0.602 of a factor of ten, at 42.5 levels to each.
  for column in 96..120 {
    expect green_at(bare, column, 96) - green_at(dimmed, column, 96) is 25 | 26
  }
}

test "a companion to the east is drawn on the left, however the mask is turned" {
  place = Place { distance: 15.0, bearing: 90 }
  scene = Scene { ..alone, rotation: each(0, 40), place, contrast: 0.01 }
  picture = photograph(StarImage.of(Mask.filled(:clear)), scene, Scale(6))
  expect green_at(picture, 96, 96) - green_at(picture, 36, 96) is 84..=86
  expect green_at(picture, 156, 96) < 60
}

test "a turned mask's spike is drawn where its glare is measured" {
  strut = Shape.bar(Point { y: 70.0 }, Point { y: -70.0 }, 4.0)
  image = StarImage.of(painted(Mask.filled(:clear), strut, :blocked))
  picture = photograph(image, Scene { ..alone, rotation: 45 }, Scale(6))

  // The spike is on a bearing of 135°, which is down and to the left.
  expect green_at(picture, 55, 136) > green_at(picture, 55, 55) + 40
}
