// The opening, on which the mask is painted.
import ../state/bench
import ./cells { Cells }

pub view Painter() {
  <svg id="opening" viewBox="-78 -78 156 156" role="img" aria-label="The opening">
    <Cells mask={bench.mask}/>
  </svg>
}
