// A mask in few bytes, so that a hundred of them are quick to save. Each byte is a printable
// character that stands for a stretch of cells in one shade.
import ./mask { Mask, Shade, cell_count, is_in_aperture }

const first_code = 35
const longest = 18

fn is_code(code: u8) -> Bool { first_code <= code < first_code + 5 * longest }

fn length_of(code: u8) -> Int { (Int(code) - first_code) / 5 + 1 }

fn shade_of(code: u8) -> Shade { Shade.all[(Int(code) - first_code).floor_mod(5)] }

spec fn cells_of(codes: [u8]) -> [Shade] {
  codes.flat_map(code => range_list(0, length_of(code)).map(_ => shade_of(code)))
}

pub type Packed = Text where it.bytes.all(is_code) and it.bytes.sum(length_of) == cell_count

pub fn pack(mask: Mask) -> Packed {
  claim cells_of(result.bytes) == mask.cells

  var codes = "", from = 0
  for to in 1..=cell_count {
    // The codes so far stand for the cells before `from`, and the cells since then are all alike.
    invariant cells_of(codes.bytes) == mask.cells[..from]
    invariant 0 <= from and (from < to <= from + longest or from == cell_count)
    invariant every cell in from..min(to, cell_count) { mask.cells[cell] == mask.cells[from] }

    shade = mask.cells[from]
    if to == cell_count or to - from == longest or mask.cells[to] != shade {
      codes.push(u8(first_code + 5 * (to - from - 1) + shade.quarters))
      from = to
    }
  }

  codes
}

pub fn unpack(packed: Packed) -> Mask {
  claim every cell in 0..cell_count {
    not is_in_aperture(cell) or cells_of(packed.bytes).get(cell) == result.cells[cell]
  }

  var cells = List<Shade>()
  for at, code in packed.bytes {
    invariant cells == cells_of(packed.bytes[..at])

    cells.grow_by(length_of(code), shade_of(code))
  }

  Mask.drawn(cell => cells[cell])
}

// The mask that Undo brings back is the one that was painted.
pub proof fn unpacks(mask: Mask) {
  claim if pack(mask) returns packed and unpack(packed) returns found { found == mask }
}
