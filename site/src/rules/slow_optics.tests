// Slow, plain models of the optics, which share no arithmetic with the code that they check.
import math { pi, tau }
import ./mask { Mask }
import ./obstruction { Obstruction }
import ./sky { Companion, Place }

// Adds up the wave from every cell, at `right` and `down` λ/D from the star. A cell's phase is its
// column's plus its row's, so each row is added up and then delayed.
pub fn summed_brightness(mask: Mask, right: F64, down: F64) -> F64 {
  (columns, rows) = (waves_along(right), waves_along(down))
  var re = 0.0, im = 0.0
  for row, (row_cos, row_sin) in rows {
    var row_re = 0.0, row_im = 0.0
    for column, (cos, sin) in columns {
      amplitude = amplitudes[mask.cells[row * 128 + column].quarters]
      row_re += amplitude * cos
      row_im += amplitude * sin
    }

    re += row_re * row_cos - row_im * row_sin
    im += row_re * row_sin + row_im * row_cos
  }

  (re * re + im * im) / (12_892.0 * 12_892.0)
}

const amplitudes = [0.0, 0.25, 0.5, 0.75, 1.0].map(light => light.sqrt())

fn waves_along(angle: F64) -> List<(F64, F64)> {
  List.filled_by(128, cell => {
    phase = tau * F64(cell) * angle / 128.0
    (phase.cos(), phase.sin())
  })
}

// The mean of `light_at` over the whole spectrum from 445 to 655 nm, by Simpson's rule. A bluer
// image is smaller, and so brighter.
fn in_white_light(light_at: fn(F64) -> F64) -> F64 {
  var total = 0.0
  for step in 0..=84 {
    nanometers = 445.0 + 2.5 * F64(step)
    weight = if step is 0 | 84 { 1.0 } else if step % 2 == 1 { 4.0 } else { 2.0 }
    total += weight * light_at(nanometers) * (550.0 / nanometers).powi(2)
  }

  total / (3.0 * 84.0)
}

// The glare `distance` λ/D from the star, toward a position angle that's counted from the mask's
// top, with no secondary and no struts.
pub fn summed_glare(mask: Mask, distance: F64, degrees: Int) -> F64 {
  Mounted(mask, Obstruction {}, 200, 0).glare(Place { distance, bearing: degrees.floor_mod(360) })
}

// The same glare, worked out as it would be at the telescope. Each cell is carried round until the
// card's top points to `arrow` on the sky, and the companion stays where it is. Lengths are real.
pub fn glare_at_telescope(mask: Mask, diameter: Int, arrow: Int, companion: Companion) -> F64 {
  mounted = Mounted(mask, Obstruction {}, diameter, arrow)
  (meters, bearing) = (F64(diameter) / 1000.0, F64(companion.bearing).to_radians())
  separation = companion.separation / 206_264.8
  var total = 0.0
  for index in 0..7 {
    step = if index == 6 { 0.0 } else { 0.5 * mounted.spot_width * 550e-9 / meters }
    toward = bearing + F64(index) * tau / 6.0
    east = separation * bearing.sin() + step * toward.sin()
    north = separation * bearing.cos() + step * toward.cos()
    total += in_white_light(nanometers => {
      waves = meters / (nanometers * 1e-9)
      mounted.brightness(east * waves, north * waves)
    })
  }

  total / 7.0
}

// The glare `distance` λ/D from the star by Airy's formula, for a round telescope whose secondary
// is `percent` of its diameter.
pub fn airy_glare(percent: Int, distance: F64) -> F64 {
  inner = F64(percent) / 100.0
  var total = 0.0
  for index in 0..7 {
    (step, toward) = (if index == 6 { 0.0 } else { 0.5 }, F64(index) * tau / 6.0)
    total += in_white_light(nanometers => {
      angle = (distance + step * toward.cos()).hypot(step * toward.sin()) * 550.0 / nanometers
      wave = wave_of_disc(angle) - inner * inner * wave_of_disc(inner * angle)
      (wave / (1.0 - inner * inner)).powi(2)
    })
  }

  total / 7.0
}

// This is 2 J₁(πx) / πx, by Poisson's integral.
fn wave_of_disc(angle: F64) -> F64 {
  var total = 0.0
  for step in 0..128 {
    round = pi * (F64(step) + 0.5) / 128.0
    total += (pi * angle * round.cos()).cos() * round.sin().powi(2)
  }

  total / 64.0
}

// These are the textbook's first dark ring and first bright one.
expect wave_of_disc(1.2197).abs() < 1e-4 and wave_of_disc(1.635).powi(2).is_near(0.0175, 1e-4)

// This is 19.3 arcseconds out at 200 mm, where the glare was worked out apart from this model.
expect airy_glare(10, 19.3 / 0.56723).is_near(1.14e-6, 0.01e-6)

// Whether the secondary or a strut is in the way, so many cells east and north of the middle.
pub fn is_obstructed(obstruction: Obstruction, diameter: Int, east: F64, north: F64) -> Bool {
  east.hypot(north) < 0.64 * F64(obstruction.secondary)
    or is_under_strut(obstruction, diameter, obstruction.struts, east, north)
}

fn strut_angle(obstruction: Obstruction, strut: Int) -> F64 {
  F64(obstruction.direction).to_radians() + tau * F64(strut) / F64(obstruction.struts)
}

// This looks only at the first `count` struts.
fn is_under_strut(
  obstruction: Obstruction,
  diameter: Int,
  count: Int,
  east: F64,
  north: F64,
) -> Bool {
  for strut in 0..count {
    angle = strut_angle(obstruction, strut)
    along = east * angle.sin() + north * angle.cos()
    millimeters_aside = (east * angle.cos() - north * angle.sin()) * F64(diameter) / 128.0
    if along >= 0.0 and 2.0 * millimeters_aside.abs() < obstruction.thickness { return true }
  }

  false
}

// A speck of the secondary, a strut or the rim. Its place and its area are in cells.
data Speck { east: F64, north: F64, area: F64 }

// The secondary in rings and each strut in lanes, with specks no more than a fifth of a cell apart.
fn specks_of(obstruction: Obstruction, diameter: Int) -> List<Speck> {
  var specks = List<Speck>()
  radius = 0.64 * F64(obstruction.secondary)
  for (from_middle, depth) in steps_over(radius) {
    for (round, length) in steps_over(tau * from_middle) {
      angle = round / from_middle
      specks.push(Speck {
        east: from_middle * angle.sin(),
        north: from_middle * angle.cos(),
        area: depth * length,
      })
    }
  }

  width = obstruction.thickness * 128.0 / F64(diameter)
  for strut in 0..obstruction.struts {
    (sin, cos) = (strut_angle(obstruction, strut).sin(), strut_angle(obstruction, strut).cos())
    for (lane, breadth) in steps_over(width) {
      for step, (along, length) in steps_over(65.0) {
        // Specks wander across their lane, or a card's edge that ran along it would be misplaced.
        aside = lane + breadth * ((F64(step) * 0.618034).floor_mod(1.0) - 0.5) - width / 2.0
        (east, north) = (along * sin + aside * cos, along * cos - aside * sin)
        if east.hypot(north) >= radius
            and not is_under_strut(obstruction, diameter, strut, east, north) {
          specks.push(Speck { east, north, area: breadth * length })
        }
      }
    }
  }

  specks
}

// The middle and the length of each step.
fn steps_over(length: F64) -> List<(F64, F64)> {
  count = if length > 0.0 { max(8, (5.0 * length).ceil().to_int_clamped()) } else { 0 }
  List.filled_by(count, step => ((F64(step) + 0.5) * length / F64(count), length / F64(count)))
}

// A card on a telescope, as true shapes: its cells are squares, its rim is round, and its top
// points to `arrow` on the sky. `specks` each have the quarters of the light that the card lets
// through to them. Only `light`, the share of what would get through with no mask, goes by whole
// cells.
pub type Mounted {
  mask: Mask,
  arrow: F64,
  specks: List<(Speck, Int)>,
  bare_area: F64,
  spot_width: F64,
  pub readonly light: F64,
}

pub fn Mounted.new(mask: Mask, obstruction: Obstruction, diameter: Int, arrow: Int) -> Mounted {
  (top, bare) = (F64(arrow).to_radians(), Mask.filled(:clear))
  specks = specks_of(obstruction, diameter)
  within_rim = specks.filter(it => it.east.hypot(it.north) < 64.0)
  Mounted {
    mask,
    arrow: top,
    specks: (within_rim + specks_of_rim(top))
      .map(it => (it, quarters_near(mask, top, it)))
      .filter(it => it.1 > 0),
    bare_area: pi * 64.0 * 64.0 - within_rim.sum(it => it.area),
    spot_width: spot_width(mask, obstruction.secondary),
    light: quarters_past(mask, top, specks) / quarters_past(bare, 0.0, specks),
  }
}

// A round hole's image is wider than the telescope's by the ratio of their diameters. This hole has
// the area of the cells that pass light, and of the secondary if the card is open all round that.
fn spot_width(mask: Mask, percent: Int) -> F64 {
  radius = 0.64 * F64(percent)
  open_degrees = List.filled_by(360, it => (F64(it) + 0.5).to_radians()).count(angle => {
    on_edge = Speck { east: radius * angle.sin(), north: radius * angle.cos(), area: 0.0 }
    quarters_under(mask, 0.0, on_edge) > 0
  })

  var area = 0.0
  for cell, shade in mask.cells {
    far_corner = ((F64(cell % 128) - 63.5).abs() + 0.5).hypot((F64(cell / 128) - 63.5).abs() + 0.5)
    if far_corner < radius {
      area += (F64(open_degrees) / 360.0).powi(2)
    } else if shade != :blocked {
      area += 1.0
    }
  }

  (12_892.0 / area).sqrt()
}

// Each cell near the rim is cut into lanes that run toward it. Specks fill whatever a lane has too
// much, and ones with a negative area whatever it has too little.
fn specks_of_rim(top: F64) -> List<Speck> {
  var specks = List<Speck>()
  for cell in 0..128 * 128 {
    (x, y) = (F64(cell % 128) - 63.5, F64(cell / 128) - 63.5)
    if (x.hypot(y) - 64.0).abs() > 0.71 { continue }
    is_level = x.abs() > y.abs()
    (out, aside) = if is_level { (x, y) } else { (y, x) }
    stair = out.abs() + (if x.hypot(y) <= 64.0 { 0.5 } else { -0.5 })
    for lane in 0..6 {
      across = aside + (F64(lane) - 2.5) / 6.0
      rim = (64.0 * 64.0 - across * across).sqrt().clamp(out.abs() - 0.5, out.abs() + 0.5)
      if rim == stair { continue }
      for step in 0..4 {
        along = (rim + (stair - rim) * (F64(step) + 0.5) / 4.0) * out / out.abs()
        (right, down) = if is_level { (along, across) } else { (across, along) }
        specks.push(Speck {
          east: -right * top.cos() - down * top.sin(),
          north: right * top.sin() - down * top.cos(),
          area: (stair - rim) / 24.0,
        })
      }
    }
  }

  specks
}

// How far right and down on the card a step east and north goes.
fn on_card(top: F64, east: F64, north: F64) -> (F64, F64) {
  (north * top.sin() - east * top.cos(), -east * top.sin() - north * top.cos())
}

fn quarters_under(mask: Mask, top: F64, speck: Speck) -> Int {
  (right, down) = on_card(top, speck.east, speck.north)
  column = (right + 64.0).floor().to_int(0, 127) else return 0
  row = (down + 64.0).floor().to_int(0, 127) else return 0
  mask.cells[row * 128 + column].quarters
}

// The mask is open out to the rim wherever its last cell is, going along the row or the column that
// leads most nearly outward, or along the diagonal.
fn quarters_near(mask: Mask, top: F64, speck: Speck) -> Int {
  (right, down) = on_card(top, speck.east, speck.north)
  var x = right.floor() + 0.5, y = down.floor() + 0.5
  if x.hypot(y) > 64.0 {
    (wide, tall) = (x.abs(), y.abs())
    if wide >= tall { x -= x / wide }
    if tall >= wide { y -= y / tall }
  }

  mask.cells[((y + 63.5) * 128.0 + x + 63.5).to_int() else panic("it's a cell")].quarters
}

fn quarters_past(mask: Mask, top: F64, specks: [Speck]) -> F64 {
  stopped = specks.sum(it => it.area * F64(quarters_under(mask, top, it)))
  F64(mask.cells.sum(it => it.quarters)) - stopped
}

// The waves from every square, less those from every speck, at `east` and `north` λ/D from the
// star.
pub fn Mounted.brightness(self, east: F64, north: F64) -> F64 {
  (right, down) = on_card(@arrow, east, north)
  (columns, rows) = (waves_of_squares(right), waves_of_squares(down))
  var re = 0.0, im = 0.0
  for cell, shade in @mask.cells {
    ((across_re, across_im), (down_re, down_im)) = (columns[cell % 128], rows[cell / 128])
    re += amplitudes[shade.quarters] * (across_re * down_re - across_im * down_im)
    im += amplitudes[shade.quarters] * (across_re * down_im + across_im * down_re)
  }

  for (speck, quarters) in @specks {
    phase = tau * (east * speck.east + north * speck.north) / 128.0
    re -= amplitudes[quarters] * speck.area * phase.cos()
    im -= amplitudes[quarters] * speck.area * phase.sin()
  }

  (re * re + im * im) / (@bare_area * @bare_area)
}

// The integral of a wave across each column or row.
fn waves_of_squares(angle: F64) -> List<(F64, F64)> {
  per_cell = tau * angle / 128.0
  spread = if per_cell == 0.0 { 1.0 } else { (per_cell / 2.0).sin() / (per_cell / 2.0) }
  List.filled_by(128, cell => {
    phase = per_cell * (F64(cell) - 63.5)
    (spread * phase.cos(), spread * phase.sin())
  })
}

// The mean in white light, at a place and at six more that are on the edge of its spot.
pub fn Mounted.glare(self, place: Place) -> F64 {
  bearing = F64(place.bearing).to_radians()
  var total = 0.0
  for index in 0..7 {
    step = if index == 6 { 0.0 } else { 0.5 * @spot_width }
    toward = bearing + F64(index) * tau / 6.0
    east = place.distance * bearing.sin() + step * toward.sin()
    north = place.distance * bearing.cos() + step * toward.cos()
    total += in_white_light(nanometers => {
      @brightness(east * 550.0 / nanometers, north * 550.0 / nanometers)
    })
  }

  total / 7.0
}
