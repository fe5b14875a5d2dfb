import math { pi }
import ./mask { open_area }
import ./point { Turn }
import ./rim { rim_patches }
import ./slow_optics { is_obstructed }
import ./tiles { Tile, grains_in_cell, in_cells }

fn covered_cells(obstruction: Obstruction, diameter: Diameter) -> F64 {
  F64(open_area) - F64(Shadow(obstruction, diameter).bare_area(0)) / F64(grains_in_cell)
}

test "the secondary and struts cover their true areas, with nothing counted twice" {
  expect covered_cells(Obstruction {}, 200) == 0.0
  expect covered_cells(Obstruction { secondary: 25 }, 200).is_near(pi * 256.0, 0.05)
  expect covered_cells(Obstruction { secondary: 1 }, 200).is_near(pi * 0.64 * 0.64, 0.001)

  // The thinnest strut is a 23rd of a cell.
  expect covered_cells(Obstruction { struts: 1, thickness: 0.2 }, 600).is_near(2.7307, 0.0001)

  // These are 3.2 cells thick, and cross in a square.
  cross = Obstruction { struts: 4, thickness: 5.0 }
  expect covered_cells(cross, 200).is_near(2.0 * 128.0 * 3.2 - 3.2 * 3.2, 1e-6)
}

test "the rim's patches leave a circle, and a strut stops there however the card is turned" {
  expect in_cells(rim_patches.sum(it => it.area)).is_near(F64(open_area) - pi * 64.0 * 64.0, 0.5)

  // This strut is 12.8 cells thick.
  shadow = Shadow(Obstruction { struts: 1, thickness: 5.0 }, 50)
  wanted = 6.4 * (64.0 * 64.0 - 6.4 * 6.4).sqrt() + 64.0 * 64.0 * 0.1.asin()
  for rotation in 0..360 {
    patches = shadow.struts.patches(rotation) + shadow.struts.ends(rotation)
    expect in_cells(patches.sum(it => it.area)).is_near(wanted, 0.02)
  }
}

test "what's left of each tile is what the true shapes leave, at any rotation" (
  obstruction: Obstruction,
  diameter: Diameter,
  rotation: Rotation,
) {
  set_time_limit(120s)
  shadow = Shadow(obstruction, diameter)
  left = shadow.open_at(rotation)
  for patch in shadow.struts.patches(rotation) {
    expect patch.center.minus(point_in(patch.tile, 0.5, 0.5)).length() < 0.36
  }

  expect left.sum() == shadow.bare_area(rotation)

  // A few grains may be lost to rounding.
  turn = Turn.by(rotation)
  for tile, area in left {
    expect -4 <= area <= grains_in_tile + 4
    if not is_in_aperture(cell_of(tile)) {
      expect area == 0
      continue
    }

    on_sky = point_in(tile, 0.47, 0.51).turned(turn)
    if is_obstructed(obstruction, diameter, -on_sky.x, -on_sky.y) {
      expect area < grains_in_tile
    } else {
      expect area > 4
    }
  }
}

fn point_in(tile: Tile, across: F64, down: F64) -> Point {
  Point { x: (F64(tile % 256) + across) / 2.0 - 64.0, y: (F64(tile / 256) + down) / 2.0 - 64.0 }
}
