// Where things are. A unit is ten centimeters. x runs along the shore, and y runs up the beach from
// the low-water line, which is down the screen.
import shading { vec2 }
import /site/src/rules/sand { Row }

// The beach is cut into strips and rows that are one unit across.
pub const strip_count = 200
pub const width: F32 = F32(strip_count)
pub const sea_edge: F32 = -32
pub const dune_edge: F32 = F32(sand.row_count)

// No wave runs higher than this, so there's always dry sand to stand on.
pub const highest_reach: F32 = 66

// The beach is seen at a slant, so a unit of height shows as this step across it.
pub const upright = vec2(0, -0.92)

pub const tick_seconds: F32 = 1.0 / 60.0

pub type StripIndex = Int where 0 <= it < strip_count

pub fn strip_at(x: F32) -> StripIndex { x.to_int_clamped(0, strip_count - 1) }
pub fn row_at(y: F32) -> Row { y.to_int_clamped(0, sand.row_count - 1) }

// The rules measure in whole centimeters.
pub fn from_centimeters(centimeters: Int) -> F32 { F32(centimeters) / 10 }
pub fn to_centimeters(units: F32) -> Int { (units * 10).round().to_int_clamped() }
