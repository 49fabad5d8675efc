// Geometry on the sky. Linking is done on a flat map of the patch, in arcseconds.
import math { pi }
import vectors { Vec2, Vec3, vec2, vec3 }

const arcsec_per_radian = 180.0 * 3600.0 / pi

// The map stretches lengths by 3% at this distance from its center, and it gets worse quickly.
pub const max_patch_degrees = 10.0

// Right ascension and declination, in degrees.
pub data Coordinates { ra: F64, dec: F64 }

// Arcseconds east and north of the map's center.
pub type Point = Vec2<F64>

// The unit vectors toward a place on the sky, and along the sky from there.
type Axes { toward: Vec3<F64>, east: Vec3<F64>, north: Vec3<F64> }

fn Axes.at(place: Coordinates) -> Axes {
  ra = place.ra.to_radians()
  dec = place.dec.to_radians()
  toward = vec3(dec.cos() * ra.cos(), dec.cos() * ra.sin(), dec.sin())
  east = vec3(-ra.sin(), ra.cos(), 0.0)
  Axes { toward, east, north: toward.cross(east) }
}

fn coordinates_of(direction: Vec3<F64>) -> Coordinates {
  Coordinates {
    ra: direction.y.atan2(direction.x).to_degrees().floor_mod(360.0),
    dec: direction.z.atan2(direction.xy().length()).to_degrees(),
  }
}

// A gnomonic projection. It draws every great circle as a straight line, and has no seam at
// RA 0 or at a pole.
pub type Plane { axes: Axes }

pub fn Plane.around(places: [Coordinates]) -> Plane {
  var sum = Vec3.zero<F64>()
  for place in places { sum += Axes.at(place).toward }
  Plane { axes: Axes.at(coordinates_of(sum)) }
}

// Returns none for a place that's too far from the center to be part of a small patch.
pub fn Plane.project(self, place: Coordinates) -> Point? {
  direction = Axes.at(place).toward
  depth = direction.dot(@axes.toward)
  if depth < max_patch_degrees.to_radians().cos() { return none }
  vec2(direction.dot(@axes.east), direction.dot(@axes.north)) * (arcsec_per_radian / depth)
}

fn Plane.direction(self, point: Point) -> Vec3<F64> {
  @axes.toward + (@axes.east * point.x + @axes.north * point.y) / arcsec_per_radian
}

pub fn Plane.coordinates(self, point: Point) -> Coordinates { coordinates_of(@direction(point)) }

// Converts a small step on the map into arcseconds east and north as they are at `point`.
// Near a pole, those differ widely from the map's own axes.
pub fn Plane.local_step(self, point: Point, step: Point) -> Point {
  local = Axes.at(@coordinates(point))
  moved = (@axes.east * step.x + @axes.north * step.y) / @direction(point).length()
  vec2(moved.dot(local.east), moved.dot(local.north))
}

// A rectangle on the sky, in degrees. Its height runs along `angle`, measured east from north.
pub data Field { center: Coordinates, width: F64, height: F64, angle: F64 = 0.0 }

// One side of a field, as a line on the map.
type Edge { inward: Point, offset: F64 }

// A field as it lies on the map, with its area in square arcseconds.
pub type Footprint { edges: [Edge; 4], pub readonly area: F64 }

// The field may be anywhere on the sky, since each edge is a great circle and no corner is mapped.
pub fn Plane.footprint(self, field: Field) -> Footprint {
  center = Axes.at(field.center)
  angle = field.angle.to_radians()
  up = center.north * angle.cos() + center.east * angle.sin()
  across = center.east * angle.cos() - center.north * angle.sin()
  Footprint {
    edges: [
      @edge(center.toward, across, field.width / 2.0),
      @edge(center.toward, -across, field.width / 2.0),
      @edge(center.toward, up, field.height / 2.0),
      @edge(center.toward, -up, field.height / 2.0),
    ],
    area: field.width * 3600.0 * field.height * 3600.0,
  }
}

fn Plane.edge(self, center: Vec3<F64>, outward: Vec3<F64>, degrees: F64) -> Edge {
  normal = center * degrees.to_radians().sin() - outward * degrees.to_radians().cos()
  Edge {
    inward: vec2(normal.dot(@axes.east), normal.dot(@axes.north)),
    offset: normal.dot(@axes.toward) * arcsec_per_radian,
  }
}

// Whether `point` is at least `margin` inside every edge. A negative margin reaches outside.
pub fn Footprint.covers(self, point: Point, margin: F64) -> Bool {
  @edges.all(edge => edge.inward.dot(point) + edge.offset >= margin)
}
