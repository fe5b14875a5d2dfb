// Finding the parts of a mask that would fall out when it's cut.
import ./mask { Mask, cell_count, side }

// The number of pieces of card or film that aren't joined to the card round the rim. Cells that
// touch only at a corner don't hold each other.
pub fn loose_pieces(mask: Mask) -> Int {
  var is_unseen = mask.cells.map(shade => shade != :clear)
  for at in 0..side {
    for edge in [at, cell_count - 1 - at, at * side, at * side + side - 1] {
      visit_piece(edit is_unseen, edge)
    }
  }

  var pieces = 0
  for cell in 0..cell_count {
    if is_unseen[cell] {
      pieces += 1
      visit_piece(edit is_unseen, cell)
    }
  }

  pieces
}

fn visit_piece(edit is_unseen: List<Bool>, start: Int) {
  var waiting: List<Int> = [start]
  while waiting.pop() is some(cell) {
    if not is_unseen[cell] { continue }
    is_unseen[cell] = false
    if cell % side > 0 { waiting.push(cell - 1) }
    if cell % side < side - 1 { waiting.push(cell + 1) }
    if cell >= side { waiting.push(cell - side) }
    if cell < cell_count - side { waiting.push(cell + side) }
  }
}
