import random
import ./globe

fn at(ra: F64, dec: F64) -> Coordinates { Coordinates { ra, dec } }

fn Plane.point(self, ra: F64, dec: F64) -> Point {
  @project(at(ra, dec)) else panic("the place is in the patch")
}

test "the map measures arcseconds east and north" {
  plane = Plane.around([at(150.0, 60.0)])
  expect (plane.point(150.0, 60.01) - vec2(0.0, 36.0)).length() < 0.01
  expect (plane.point(150.01, 60.0) - vec2(18.0, 0.0)).length() < 0.01
}

test "a patch may straddle RA 0 or a pole" {
  seam = Plane.around([at(359.99, 0.0), at(0.01, 0.0)])
  expect (seam.point(0.01, 0.0) - seam.point(359.99, 0.0)).length().is_near(72.0, 0.001)

  pole = Plane.around([at(10.0, 89.99), at(190.0, 89.99)])
  expect (pole.point(10.0, 89.99) - pole.point(190.0, 89.99)).length().is_near(72.0, 0.001)
}

test "a point reads back from its coordinates" (ra: u8, dec: u8, east: i16, north: i16) {
  plane = Plane.around([at(F64(ra) * 360.0 / 255.0, F64(dec) * 180.0 / 255.0 - 90.0)])
  point = vec2(F64(east), F64(north)) / 2.0
  expect (try plane.project(plane.coordinates(point)) - point).length() < 0.000001
}

test "a far place isn't on the map" {
  plane = Plane.around([at(150.0, 0.0)])
  expect plane.project(at(159.9, 0.0)) is not none
  expect plane.project(at(each(160.1, 330.0), 0.0)) is none
}

test "the map's north is south once it's past the pole" {
  plane = Plane.around([at(0.0, 89.9)])
  step = plane.local_step(plane.point(180.0, 89.9), vec2(0.0, 1.0))
  expect (step - vec2(0.0, -1.0)).length() < 0.001
}

test "a footprint covers its rectangle, less the margin" {
  plane = Plane.around([at(150.0, 40.0)])
  footprint = plane.footprint(Field { center: at(150.0, 40.0), width: 0.2, height: 0.1 })
  side = each(-1.0, 1.0)
  expect footprint.covers(vec2(359.0, 179.0) * side, 0.0)
  expect not footprint.covers(vec2(361.0, 0.0) * side, 0.0)
  expect not footprint.covers(vec2(0.0, 181.0) * side, 0.0)
  expect not footprint.covers(vec2(359.0, 0.0) * side, 2.0)
  expect footprint.covers(vec2(361.0, 0.0) * side, -2.0)
}

test "a footprint turns east from north" {
  plane = Plane.around([at(150.0, 40.0)])
  strip = plane.footprint(Field { center: at(150.0, 40.0), width: 0.01, height: 0.2, angle: 45.0 })
  expect strip.covers(vec2(200.0, 200.0), 0.0)
  expect not strip.covers(vec2(-200.0, 200.0), 0.0)
}

test "a field elsewhere on the sky covers nothing here" {
  plane = Plane.around([at(150.0, 0.0)])
  elsewhere = Field { center: at(each(152.0, 240.0, 330.0), 0.0), width: 1.0, height: 1.0 }
  expect not plane.footprint(elsewhere).covers(vec2(0.0, 0.0), 0.0)
}

test "a footprint agrees with trigonometry, for any field and wherever the map is centered" (
  seed: u32,
) {
  var rng = random.new(seed)
  center = at(360.0 * rng.float(), (90.0 * rng.normal()).clamp(-90.0, 90.0))
  field = Field {
    center,
    width: 0.01 + 3.0 * rng.float(),
    height: 0.01 + 3.0 * rng.float(),
    angle: 720.0 * rng.float() - 360.0,
  }

  plane =
    Plane.around([globe.place_at(center, vec2(rng.float() - 0.5, rng.float() - 0.5) * 36_000.0)])
  footprint = plane.footprint(field)
  for _ in 0..50 {
    place = globe.place_at(center, vec2(rng.float() - 0.5, rng.float() - 0.5) * 12_000.0)
    depth = globe.depth_inside(field, place)

    // The map stretches a distance from an edge by up to 1.6%, but doesn't move the edge.
    stretch = 0.016 * depth.abs() + 0.000001
    point = try plane.project(place)
    expect footprint.covers(point, depth - stretch) and not footprint.covers(point, depth + stretch)
  }
}
