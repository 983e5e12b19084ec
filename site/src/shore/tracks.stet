// Footprints and probe holes. The sand is cut into small cells, each of which keeps the deepest
// mark of each kind, so there's a limit to them however long the birds run.
import math { tau }
import shading { Rgba, Vec2, floor, noise, rgba, vec2 }
import /site/src/rules/waterline { Waterline }
import ./layout { from_centimeters, strip_at }

pub const cell_size: F32 = 0.625
pub const columns = 320
pub const rows = 128

// Each tick wears down only one column in this many.
const wear_every = 16

// `offset` is where it is in its cell. It and the others go from 0 to 1, so `heading` is in turns.
pub data Mark { depth: F32, offset: Vec2, heading: F32 }

// Marks go to the GPU on each frame, so each is packed in four bytes. Its depth is the lowest.
fn Mark.pack(self) -> u32 { rgba(@depth, @offset.x, @offset.y, @heading).to_bytes() }

pub fn Mark.unpack(bytes: u32) -> Mark {
  parts = Rgba.from_bytes(bytes)
  Mark { depth: parts.r, offset: parts.gb(), heading: parts.a }
}

fn packed_depth(bytes: u32) -> u32 { bytes & 255 }

// `scour` is how quickly water smooths each cell. It varies, so a wave erases in streaks.
pub type Tracks { pub readonly prints: List<u32>, pub readonly holes: List<u32>, scour: List<u8> }

pub fn Tracks.new() -> Tracks {
  blank = List.filled(columns * rows, u32(0))
  scour = List.filled_by(columns * rows, cell => {
    streak = noise(vec2(F32(cell / rows) * 0.11, F32(cell % rows) * 0.035))
    u8((10 + streak * 16).to_int_clamped(0, 255))
  })

  Tracks { prints: blank, holes: blank, scour }
}

pub fn cell_at(at: Vec2) -> Int {
  (at.x / cell_size).to_int_clamped(0, columns - 1) * rows
    + (at.y / cell_size).to_int_clamped(0, rows - 1)
}

pub fn Tracks.add_print(edit self, at: Vec2, facing: Vec2, depth: F32) {
  press(edit @prints, at, (facing.y.atan2(facing.x) / tau).floor_mod(1), depth)
}

pub fn Tracks.add_hole(edit self, at: Vec2, depth: F32) { press(edit @holes, at, 0, depth) }

fn press(edit marks: [u32], at: Vec2, heading: F32, depth: F32) {
  if at.y < 0 { return }
  mark = Mark { depth, offset: at / cell_size - (at / cell_size).map(floor), heading }.pack()
  if packed_depth(mark) > packed_depth(marks[cell_at(at)]) { marks[cell_at(at)] = mark }
}

// Water wears a mark away in seconds, though more gently near its thin edge. The wind
// takes a minute.
pub fn Tracks.wear(edit self, now: Int, waterlines: [Waterline]) {
  for column in now % wear_every..columns by wear_every {
    edge = from_centimeters(waterlines[strip_at(F32(column) * cell_size)].level)
    flooded_rows = (edge / cell_size).to_int_clamped(0, rows)
    for row in 0..rows {
      cell = column * rows + row
      loss = u32(min(flooded_rows - row, @scour[cell]).clamp(1, 255))
      @prints[cell] -= min(loss, packed_depth(@prints[cell]))
      @holes[cell] -= min(loss, packed_depth(@holes[cell]))
    }
  }
}
