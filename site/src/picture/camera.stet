// How the courtyard is seen. There's no perspective, so a far block is as large as a near one.
import ../marker/surface { Point, Surface }
import ./easing { blend, turn_between }

// A point in the courtyard, where y is the height.
pub data Place { x: F64 = 0.0, y: F64 = 0.0, z: F64 = 0.0 }
pub Place is vector

// Turns a place about the middle of the courtyard, in the way that the lots are numbered.
pub fn Place.turned(self, radians: F64) -> Place {
  (cos, sin) = (radians.cos(), radians.sin())
  Place { x: @x * cos + @z * sin, y: @y, z: @z * cos - @x * sin }
}

pub data Camera {
  // The angle of the part of the ring that's nearest, which is 0 for lot 0.
  turn: F64 = 0.0,
  // How high a circle on the ground looks, as a share of its width.
  tilt: F64 = 0.5,
  // This is 0 for the whole courtyard, and 1 for just the nearest alley.
  closeness: F64 = 0.0,
  // The height that's in the middle of a close view.
  aim: F64 = 190.0,
}

pub fn Camera.toward(self, goal: Camera, share: F64) -> Camera {
  Camera {
    turn: @turn + turn_between(@turn, goal.turn) * share,
    tilt: blend(@tilt, goal.tilt, share),
    closeness: blend(@closeness, goal.closeness, share),
    aim: blend(@aim, goal.aim, share),
  }
}

// How far an alley is from the middle of the courtyard.
pub const alley_distance = 294.0

// A camera, fitted to a canvas of some size.
pub data Lens { camera: Camera, size: Point, scale: F64, middle: Point }

pub fn Lens.new(camera: Camera, size: Point) -> Lens {
  // A far view has room for the furthest block's flag, and for the near edge of the lawn.
  (above, below) = (340.0 * camera.tilt + 436.0, 490.0 * camera.tilt + 45.0)
  far_scale = min(size.x / 1000.0, size.y / (above + below))
  near_scale = min(size.x / 370.0, size.y / 335.0)
  scale = blend(far_scale, near_scale, camera.closeness)
  far_drop = (above - below) / 2.0 * far_scale
  near_drop = (camera.aim - alley_distance * camera.tilt) * near_scale
  Lens {
    camera,
    size,
    scale,
    middle: size / 2.0 + Point { y: blend(far_drop, near_drop, camera.closeness) },
  }
}

// How much nearer to the viewer a place is than the middle of the courtyard.
pub fn Lens.nearness(self, place: Place) -> F64 { place.turned(-@camera.turn).z }

pub fn Lens.project(self, place: Place) -> Point {
  seen = place.turned(-@camera.turn)
  @middle + Point { x: seen.x, y: seen.z * @camera.tilt - seen.y } * @scale
}

// The ground round a place, as it's seen by someone who stands at `angle` on the ring and looks in.
pub fn Lens.ground(self, place: Place, angle: F64) -> Surface {
  origin = @project(place)
  Surface {
    origin,
    across: @project(place + Place { x: 1 }.turned(angle)) - origin,
    up: @project(place + Place { z: -1 }.turned(angle)) - origin,
  }
}

// In a close view, what's behind the nearest alley fades, so that the action stands out.
pub fn Lens.haze(self, place: Place) -> F64 {
  0.72 * @camera.closeness * easing.ease(@nearness(place), 230, 40)
}

test "a close view has the nearest alley in its middle" {
  lens = Lens(Camera { turn: 2, closeness: 1, aim: 100 }, Point { x: 800, y: 600 })
  alley = lens.project(Place { y: 100, z: alley_distance }.turned(2))
  expect alley.x.is_near(400, 0.001) and alley.y.is_near(300, 0.001)
}
