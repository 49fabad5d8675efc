// What the person who runs the tool can choose about the linking.
import ./evidence { Margin }
import ./motion { Fit }

// In arcseconds per hour.
pub type Speed = F64 where 0.0 < it <= 1_000_000.0

pub data Settings { margin: Margin = 0.5, max_speed: Speed = 300.0 }

pub fn Settings.is_too_fast(self, fit: Fit) -> Bool { fit.velocity().length() > @max_speed }
