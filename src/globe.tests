// The sky by textbook trigonometry, which shares nothing with the program's own map.
import vectors { Vec2, vec2 }
import ./sky { Coordinates, Field }

// Arcseconds east and north of some origin.
pub type Offset = Vec2<F64>

pub fn place_at(origin: Coordinates, offset: Offset) -> Coordinates {
  dec = origin.dec.to_radians()
  east = (offset.x / 3600.0).to_radians()
  north = (offset.y / 3600.0).to_radians()
  across = dec.cos() - north * dec.sin()
  Coordinates {
    ra: (origin.ra + east.atan2(across).to_degrees()).floor_mod(360.0),
    dec: (dec.sin() + north * dec.cos()).atan2(east.hypot(across)).to_degrees(),
  }
}

// The place has to be less than 90 degrees away.
pub fn offset_of(origin: Coordinates, place: Coordinates) -> Offset {
  from = origin.dec.to_radians()
  to = place.dec.to_radians()
  turn = (place.ra - origin.ra).to_radians()
  east = to.cos() * turn.sin()
  north = from.cos() * to.sin() - from.sin() * to.cos() * turn.cos()
  cosine = from.sin() * to.sin() + from.cos() * to.cos() * turn.cos()
  vec2(east.to_degrees(), north.to_degrees()) * (3600.0 / cosine)
}

// How many arcseconds a place is from the field's nearest edge. It's negative outside.
pub fn depth_inside(field: Field, place: Coordinates) -> F64 {
  offset = offset_of(field.center, place)
  bearing = offset.x.atan2(offset.y) - field.angle.to_radians()
  radians = (offset.length() / 3600.0).to_radians()
  along = (radians * bearing.cos()).atan().to_degrees()
  across = (radians * bearing.sin()).atan().to_degrees()
  min(field.height / 2.0 - along.abs(), field.width / 2.0 - across.abs()) * 3600.0
}
