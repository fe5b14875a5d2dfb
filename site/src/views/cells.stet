// Drawings of a mask. A cell is one unit wide, and the origin is the middle of the aperture.
import ../rules/mask { Mask, Shade }
import ../rules/runs { fill_path, runs }
import ../rules/setup { Telescope }

// The card is drawn first, and stands for the blocked cells. A browser rounds each turned row to
// pixels by itself, so the card shows between them in specks unless each `overlaps` the next.
pub view Cells(mask: Mask, overlaps: Bool = false) {
  live rectangles = runs(mask)

  <circle class="shade-blocked" r="68"/>
  <g transform="translate(-64 -64)">
    for shade in Shade.all if shade != :blocked {
      <path class="shade-{shade.name}" d={fill_path(@rectangles, shade, overlaps: overlaps)}/>
    }
  </g>
}

pub view Thumbnail(mask: Mask, rotation: Int = 0) {
  <svg class="thumbnail" viewBox="-68 -68 136 136" aria-hidden="true" style.rotate="{-rotation}deg">
    <Cells mask={mask}/>
  </svg>
}

// The telescope's own secondary and struts, as they stand on the sky. The card shows through them.
pub view SecondaryAndStruts(telescope: Telescope) {
  live obstruction = telescope.obstruction
  live width = @obstruction.strut_width(telescope.diameter)

  <g class="obstruction">
    if @obstruction.secondary > 0 {
      <circle class="secondary" r={@obstruction.secondary_radius()}/>
    }
    for direction in @obstruction.strut_directions() {
      <rect
        class="strut"
        x={-@width / 2.0}
        y="-64"
        width={@width}
        height="64"
        transform="rotate({-direction})"
      />
    }
  </g>
}
