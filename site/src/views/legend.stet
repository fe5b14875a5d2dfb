// The color of each factor of ten, taken from the same scale as the pictures.
import ../rules/brightness { from_share }
import ../rules/scale { Depth, Scale, white_depth }
import ./words { power_of_ten }

pub view Legend(depth: Depth) {
  live scale = Scale(depth)

  <figure class="legend">
    <ol>
      for decade in reverse white_depth..=depth {
        light = from_share(10.0.powi(-decade))
        (red, green, blue) =
          (@scale.level(0, light), @scale.level(1, light), @scale.level(2, light))
        <li style.border-color="rgb({red} {green} {blue})">{power_of_ten(-decade)}</li>
      }
    </ol>
    <figcaption>"Brightness, as a share of the star's peak with no mask"</figcaption>
  </figure>
}
