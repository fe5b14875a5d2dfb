import ./brightness { to_share }
import ./mask { Mask }
import ./painting { Shape, painted }

// Each pixel is a quarter of a λ/D, and the star is between the middle four.
const alone = Scene { rotation: 0, place: none, contrast: 0.0, field: :middle, width: 192 }

fn red_at(picture: [u8], column: Int, row: Int) -> Int { picture[4 * (row * 192 + column)] }

test "each color of a picture holds the light that the mask lets through" {
  mask = painted(Mask.filled(:pale), :disc(Point { x: 20.0, y: 5.0 }, 25.0), :blocked)
  image = StarImage.of(mask)
  camera = Camera(Scene { ..alone, rotation: 25, field: :wide, width: 352 })
  channel = each(0..3)
  var total = 0.0
  for pixel in 0..352 * 352 {
    total += to_share(camera.light(image, pixel)[channel]) / 16.0
  }

  // The bare telescope's light comes to 4/π in these units. About 1% falls outside the picture.
  expect 0.98 < total / (4.0 / 3.14159) / mask.light() < 1.002
}

test "a dimmer mask gives a dimmer picture, by the same number of levels everywhere" {
  bare = photograph(StarImage.of(Mask.filled(:clear)), alone, Scale(6))
  dimmed = photograph(StarImage.of(Mask.filled(:dark)), alone, Scale(6))

  // A quarter of the light is 0.602 of a factor of ten, at 51 levels to each.
  for column in 102..120 {
    expect red_at(bare, column, 96) - red_at(dimmed, column, 96) is 30 | 31
  }
}

test "a companion to the east is drawn on the left, however the mask is turned" {
  place = Place { distance: 15.0, bearing: 90 }
  scene = Scene { ..alone, rotation: each(0, 40), place, contrast: 0.01 }
  picture = photograph(StarImage.of(Mask.filled(:clear)), scene, Scale(6))

  // A hundredth of the peak would be 204. Red light is spread wider (0.86), and the pixel is
  // a little off center (0.93), which take off five levels.
  expect red_at(picture, 36, 96) == 199
  expect red_at(picture, 156, 96) < 70
}

test "a turned mask's spike is drawn where its glare is measured" {
  strut = Shape.bar(Point { y: 70.0 }, Point { y: -70.0 }, 4.0)
  image = StarImage.of(painted(Mask.filled(:clear), strut, :blocked))
  picture = photograph(image, Scene { ..alone, rotation: 45 }, Scale(6))

  // The spike is on a bearing of 135°, which is down and to the left.
  expect red_at(picture, 55, 136) > red_at(picture, 55, 55) + 40
}
