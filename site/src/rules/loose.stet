// Finding the parts of a mask that would fall out when it's cut.
import ./mask { Mask, cell_count, side }

// The number of pieces of card or film that aren't joined to the card round the rim, and of pieces
// of card that are joined to it only through film. Cells that touch only at a corner don't hold
// each other.
pub fn loose_pieces(mask: Mask) -> Int {
  is_adrift = cut_off(mask.cells.map(shade => shade != :clear))
  is_other_card = List.filled_by(cell_count, it => mask.cells[it] == :blocked and not is_adrift[it])
  count_pieces(is_adrift) + count_pieces(cut_off(is_other_card))
}

// Of some cells, those that no path through the others joins to the grid's edge.
fn cut_off(take cells: List<Bool>) -> List<Bool> {
  var is_unseen = cells
  for at in 0..side {
    for edge in [at, cell_count - 1 - at, at * side, at * side + side - 1] {
      visit_piece(edit is_unseen, edge)
    }
  }

  is_unseen
}

fn count_pieces(take cells: List<Bool>) -> Int {
  var is_unseen = cells, pieces = 0
  for cell in 0..cell_count {
    if is_unseen[cell] {
      pieces += 1
      visit_piece(edit is_unseen, cell)
    }
  }

  pieces
}

fn visit_piece(edit is_unseen: List<Bool>, start: Int) {
  var waiting: List<Int> = [start]
  while waiting.pop() is some(cell) {
    if not is_unseen[cell] { continue }
    is_unseen[cell] = false
    if cell % side > 0 { waiting.push(cell - 1) }
    if cell % side < side - 1 { waiting.push(cell + 1) }
    if cell >= side { waiting.push(cell - side) }
    if cell < cell_count - side { waiting.push(cell + side) }
  }
}
