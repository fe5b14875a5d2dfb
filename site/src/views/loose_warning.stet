import ../rules/loose { loose_pieces }
import ../state/bench

pub view LooseWarning() {
  live pieces = loose_pieces(bench.finished)

  if @pieces > 0 {
    <p class="alert warning loose" role="status">
      "{@pieces.with_noun("piece", "pieces")} would fall out. Add a strut to the rim."
    </p>
  }
}
