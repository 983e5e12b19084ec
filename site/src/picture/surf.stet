// The beach's waves, laid out for shaders to read.
import gpu
import shading { clamp, floor }
import /site/src/shore/layout { strip_count }
import /site/src/shore/wave { Front, Wave }

// One wave. Its fronts begin at `first`, and `farthest` is the greatest of their reaches.
pub data Sheet { first: u32, seed: F32, farthest: F32, opacity: F32, is_running: Bool }

pub data Surf { sheets: gpu.Buffer<Sheet>, fronts: gpu.Buffer<Front> }

pub fn Surf.of(waves: [Wave]) -> Surf {
  var sheets = List<Sheet>(), fronts = List<Front>()
  for wave in waves {
    farthest = wave.fronts.map(front => front.reach).max() else 0
    sheets.push(Sheet {
      first: u32(fronts.size),
      seed: wave.seed,
      farthest,
      // A person's wave begins in plain sight, so it fades in.
      opacity: min(F32(wave.ticks) / 18, 1),
      is_running: wave.is_running(),
    })

    fronts.extend(wave.fronts)
  }

  Surf { sheets: gpu.Buffer.of(sheets), fronts: gpu.Buffer.of(fronts) }
}

// Blends the nearest three strips, so that the edge is a smooth curve even from close up.
pub fn Surf.front_at(self, sheet: Sheet, x: F32) -> Front {
  strip = clamp(floor(x), 1, F32(strip_count - 2))
  middle = sheet.first +% u32(strip.to_int_clamped(1, strip_count - 2))
  within = clamp(x - strip, 0, 1)
  (left, right) = ((1 - within) * (1 - within) / 2, within * within / 2)
  fronts = @fronts.items()
  fronts[middle -% 1] * left + fronts[middle] * (1 - left - right) + fronts[middle +% 1] * right
}
