// Pictures of the star and its companion, with north up and east to the left.
import ./brightness { Brightness, from_share }
import ./point { Point, Turn }
import ./scale { Channel, Scale, more_light_is_never_darker }
import ./sky { Color, Place, Rotation }
import ./star_image { StarImage }

// A picture is round. `radius` is how many λ/D it shows from the star to its edge.
pub table Field | radius: F64 | label: Str {
  close         | 10.0        | "Close"
  middle        | 24.0        | "Middle"
  wide          | 44.0        | "Wide"
}

pub type Width = Int where 1 <= it <= 1024

// A picture's subject. The companion is at `place`, with `contrast` times the star's light.
pub data Scene { rotation: Rotation, place: Place?, contrast: F64, field: Field, width: Width }

// A scene as the mask sees it, which is worked out once for all of a picture's pixels.
type Camera { width: Width, pixel: F64, turn: Turn, companion: Point?, contrast: F64 }

fn Camera.new(scene: Scene) -> Camera {
  Camera {
    width: scene.width,
    pixel: 2.0 * scene.field.radius / F64(scene.width),
    turn: Turn.by(-scene.rotation),
    companion: scene.place.map(it => Point.polar(it.distance, it.bearing - scene.rotation)),
    contrast: scene.contrast,
  }
}

// How much each color adds to a pixel's red, green and blue. Each column adds up to 1.
table tint(color: Color) -> (F64, F64, F64) {
  :violet => (0.04, 0.03, 0.36)
  :blue   => (0.02, 0.12, 0.31)
  :teal   => (0.03, 0.25, 0.18)
  :green  => (0.10, 0.29, 0.07)
  :yellow => (0.23, 0.20, 0.04)
  :orange => (0.31, 0.08, 0.02)
  :red    => (0.27, 0.03, 0.02)
}

// The red, green and blue light at a pixel, from both stars. Pixels are numbered row by row.
fn Camera.light(self, image: StarImage, pixel: Int) -> [Brightness; 3] {
  middle = F64(@width - 1) / 2.0
  on_sky = Point { x: F64(pixel % @width) - middle, y: F64(pixel / @width) - middle }
  if on_sky.length() > middle + 2.0 { return [0, 0, 0] }

  offset = on_sky.times(@pixel).turned(@turn)
  var red = 0.0, green = 0.0, blue = 0.0
  for color in Color.all {
    light = @light_of(color, image, offset)
    red += light * tint(color).0
    green += light * tint(color).1
    blue += light * tint(color).2
  }

  [from_share(red), from_share(green), from_share(blue)]
}

fn Camera.light_of(self, color: Color, image: StarImage, offset: Point) -> F64 {
  var light = image.brightness_at(offset.times(color.shrink()))
  if @companion is some(companion) {
    light += @contrast * image.brightness_at(offset.minus(companion).times(color.shrink()))
  }

  light * color.gain()
}

// Four bytes for each pixel, which are its red, green, blue and opacity.
pub fn photograph(image: StarImage, scene: Scene, scale: Scale) -> List<u8> {
  claim result.size == 4 * scene.width * scene.width
  claim every pixel in 0..scene.width * scene.width {
    every channel in 0..3 {
      result[4 * pixel + channel]
        == scale.level(channel, Camera(scene).light(image, pixel)[channel])
    }
  }

  // Nothing shows through a picture to dim it.
  claim every pixel in 0..scene.width * scene.width { result[4 * pixel + 3] == 255 }

  camera = Camera(scene)
  var bytes = List<u8>()
  for pixel in 0..scene.width * scene.width {
    light = camera.light(image, pixel)
    bytes.extend([
      scale.level(0, light[0]),
      scale.level(1, light[1]),
      scale.level(2, light[2]),
      255,
    ])
  }

  bytes
}

// One pixel of one mask's picture.
pub data Shot { image: StarImage, scene: Scene, pixel: Size }
  where pixel < scene.width * scene.width

// Take any two masks, and any pixel of each one's picture. The one with more light is never drawn
// darker, so equal light is drawn alike.
pub proof fn pictures_share_a_scale(a: Shot, b: Shot, channel: Channel, scale: Scale) {
  claim if photograph(a.image, a.scene, scale) returns first
      and photograph(b.image, b.scene, scale) returns second {
    Camera(a.scene).light(a.image, a.pixel)[channel]
        > Camera(b.scene).light(b.image, b.pixel)[channel]
      or first[4 * a.pixel + channel] <= second[4 * b.pixel + channel]
  }

  // Both pictures get their levels from the one scale, which only rises.
  prove every less: Brightness {
    every more: Brightness {
      less > more or scale.level(channel, less) <= scale.level(channel, more)
    }
  } by {
    more_light_is_never_darker(scale, channel, less, more)
  }
}
