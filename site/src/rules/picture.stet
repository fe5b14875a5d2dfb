// Pictures of the star and its companion, with north up and east to the left.
import ./brightness { Brightness, from_share }
import ./point { Point, Turn }
import ./scale { Scale, more_light_is_never_darker }
import ./sky { Color, Place, Rotation }
import ./star { StarImage }

// A picture is round. `radius` is how many λ/D it shows from the star to its edge.
pub table Field | radius: F64 | label: Str {
  close         | 10.0        | "Close"
  middle        | 24.0        | "Middle"
  wide          | 44.0        | "Wide"
}

pub type Width = Int where 1 <= it <= 1024

// A picture's subject. The companion is at `place`, with `contrast` times the star's light.
pub data Scene { rotation: Rotation, place: Place?, contrast: F64, field: Field, width: Width }

// A scene as the mask sees it, which is worked out once for all of a picture's pixels.
type Camera { width: Width, pixel: F64, turn: Turn, companion: Point?, contrast: F64 }

fn Camera.new(scene: Scene) -> Camera {
  Camera {
    width: scene.width,
    pixel: 2.0 * scene.field.radius / F64(scene.width),
    turn: Turn.by(-scene.rotation),
    companion: scene.place.map(it => Point.polar(it.distance, it.bearing - scene.rotation)),
    contrast: scene.contrast,
  }
}

// The light of one color at a pixel, from both stars. Pixels are numbered row by row.
fn Camera.light(self, image: StarImage, pixel: Int, color: Color) -> Brightness {
  middle = F64(@width - 1) / 2.0
  on_sky = Point { x: F64(pixel % @width) - middle, y: F64(pixel / @width) - middle }
  offset = on_sky.times(@pixel).turned(@turn)
  var light = image.roughly_at(offset.times(color.shrink()))
  if @companion is some(companion) {
    light += @contrast * image.roughly_at(offset.minus(companion).times(color.shrink()))
  }

  from_share(light * color.gain())
}

// Four bytes for each pixel, which are its red, green, blue and opacity.
pub fn photograph(image: StarImage, scene: Scene, scale: Scale) -> List<u8> {
  claim result.size == 4 * scene.width * scene.width
  claim every at in 0..result.size {
    at % 4 == 3 or result[at] == scale.level(Camera(scene).light(image, at / 4, Color.all[at % 4]))
  }

  camera = Camera(scene)
  List.filled_by(4 * scene.width * scene.width, at => {
    if at % 4 == 3 { 255 } else { scale.level(camera.light(image, at / 4, Color.all[at % 4])) }
  })
}

// Take any two masks, and any pixel of each one's picture. The one with more light is never drawn
// darker, so equal light is drawn alike.
pub proof fn pictures_share_a_scale(a: Shot, b: Shot, color: Color, scale: Scale) {
  claim if photograph(a.image, a.scene, scale) returns first
      and photograph(b.image, b.scene, scale) returns second {
    Camera(a.scene).light(a.image, a.pixel, color) > Camera(b.scene).light(b.image, b.pixel, color)
      or first[4 * a.pixel + Int(color)] <= second[4 * b.pixel + Int(color)]
  }

  prove every less: Brightness {
    every more: Brightness { less > more or scale.level(less) <= scale.level(more) }
  } by {
    more_light_is_never_darker(scale, less, more)
  }
}

// One pixel of one mask's picture.
pub data Shot { image: StarImage, scene: Scene, pixel: Size }
  where pixel < scene.width * scene.width
