import math { pi }
import ./brightness { to_share }
import ./delays { bands }
import ./mask { Shade }
import ./obstruction { Obstruction }
import ./patterns { Pattern }
import ./point { Point }
import ./samples { mount, patchwork }
import ./sky { Diameter, on_star }
import ./slow_optics { Mounted }
import ./spot { spot_at }
import ./star_image { fitted }

const newtonian = Obstruction { secondary: 25, struts: 4 }

// With the Newtonian, these have the thinnest and the thickest struts, and the largest secondary.
const telescopes: List<(Obstruction, Diameter)> = [
  (newtonian, 200),
  (Obstruction { struts: 3, thickness: 5.0, direction: 20 }, 50),
  (Obstruction { struts: 1, thickness: 0.2, direction: 90 }, 600),
  (Obstruction { secondary: 50 }, 130),
  (Obstruction { secondary: 7, struts: 2, thickness: 2.5, direction: 315 }, 150),
]

test "for the patterns, light and glare are close to a slow sum over the true shapes" {
  set_time_limit(120s)
  (pattern, telescope) = (each(0..8), each(0..5))
  (mask, (obstruction, diameter)) = (Pattern.all[pattern].mask(), telescopes[telescope])
  rotation = (pattern + telescope) % 8 * 45 + pattern % 2 * 17
  (found, slow) =
    (mount(mask, obstruction, diameter), Mounted(mask, obstruction, diameter, rotation))

  // Every other companion is on a strut's spike.
  bearing = (obstruction.direction + 90 + (pattern + telescope) % 2 * 37) % 360
  for (distance, error) in [(F64(2 + pattern + telescope / 2), 0.03), (F64(40 - pattern), 0.15)] {
    place = Place { distance, bearing }
    Measure { light, glare, .. } = found.measure(place, 1.0, rotation)
    expect light.is_near(slow.light, 0.001)
    expect (to_share(glare) / slow.glare(place)).is_near(1.0, error)
  }
}

test "a lopsided card's own center and its picture are close to the slow sum too" {
  set_time_limit(120s)
  (obstruction, diameter) = telescopes[each(0..5)]
  mask = patchwork(:clear, [:clear, :blocked, :half, :clear, :pale, :dark])
  (found, slow) = (mount(mask, obstruction, diameter), Mounted(mask, obstruction, diameter, 125))
  core = found.measure(Place { distance: 9.0, bearing: 0 }, 1.0, 125).signal
  expect (to_share(core) / slow.glare(on_star)).is_near(1.0, 0.005)

  // Each of these is a streak outward from the star, and the first is along a strut's spike.
  image = found.image(125).value
  for bearing in [90, 20, 155].map(it => it + obstruction.direction) {
    for (nearest, error) in [(2.0, 0.03), (32.0, 0.25)] {
      var pictured = 0.0, wanted = 0.0
      for step in 0..24 {
        distance = nearest + F64(step) / 3.0
        on_sky = Point.polar(distance, bearing)
        pictured += fitted(image, Point.polar(distance, bearing - 125))
        wanted += slow.brightness(-on_sky.x, -on_sky.y)
      }

      expect (pictured / wanted).is_near(1.0, error)
    }
  }
}

test "with no mask, all of the light gets through and the peak is 1, whatever the telescope" {
  (obstruction, diameter) = telescopes[each(0..5)]
  bare = mount(Mask.filled(:clear), obstruction, diameter)
  expect fitted(bare.image(0).value, Point {}).is_near(1.0, 1e-12)
  for rotation in [0, 1, 45, 200] { expect bare.light(rotation) == 1.0 }
}

test "any image holds the light that's let through" (
  first: Shade,
  rest: List<Shade>,
  obstruction: Obstruction,
  diameter: Diameter,
  rotation: Rotation,
) {
  set_time_limit(120s)
  mask = patchwork(first, rest)
  total = Obstructed(mask, Frozen.of(Shadow(obstruction, diameter))).image(rotation).total_light()
  expect total.is_near(Mounted(mask, obstruction, diameter, rotation).light, 0.002)
}

test "a hole that's just covered gives no light at all, and a sliver of it gives its own" {
  // This is two cells square, and 40 cells toward the card's top.
  mask = Mask.drawn(cell => if cell % 128 is 63 | 64 and cell / 128 is 23 | 24 {
    :clear
  } else {
    :blocked
  })

  thick = Obstruction { ..newtonian, thickness: 5.0 }
  found = mount(mask, thick)
  place = Place { distance: 10.0, bearing: 60 }
  for rotation in [0, 90] {
    expect found.measure(place, 1.0, rotation) == Measure { light: 0.0, signal: 0, glare: 0 }
    expect found.image(rotation).total_light() == 0.0
  }

  // A degree moves its edge to 1.698 cells from the middle of a strut that's 3.2 thick.
  sliver = 2.0 * 0.0980 / in_cells(Shadow(thick, 200).bare_area(1))
  Measure { light, glare, .. } = found.measure(place, 1.0, 1)
  expect (light / sliver).is_near(1.0, 0.01)
    and (found.image(1).total_light() / light).is_near(1.0, 1e-9)

  // The spot is that of four cells, and so wide that the sliver's two cells of length dim its edge.
  dimming = spot_at(place, 1, (12_892.0 / 4.0).sqrt()).sum(offset => bands.sum(shrink => {
    phase = 2.0 * pi * offset.y * shrink / 128.0
    (shrink * phase.sin() / phase).powi(2)
  })) / F64(7 * bands.size)

  expect (to_share(glare) / (sliver * sliver * dimming)).is_near(1.0, 0.1)
}

test "a hole that only the secondary and a strut together cover gives no light" {
  // At 41°, one of this cell's tiles sticks out of each of them, and into the other.
  mask = Mask.drawn(cell => if cell == 51 * 128 + 73 { :clear } else { :blocked })
  both = Obstruction { ..newtonian, thickness: 5.0 }
  expect mount(mask, both).light(41) == 0.0
  expect mount(mask, Obstruction { ..both, struts: 0 }).light(41) > 0.0
  expect mount(mask, Obstruction { ..both, secondary: 0 }).light(41) > 0.0
}
