// The beach's waves and stains, laid out for shaders to read.
import gpu
import shading { clamp }
import /site/src/shore/layout { strip_count }
import /site/src/shore/stains { Stain, Stains }
import /site/src/shore/wave { Front, Wave }

// One wave. Its fronts begin at `first`, and `farthest` is the greatest of their reaches.
pub data Sheet { first: u32, seed: F32, farthest: F32, opacity: F32, is_running: Bool }

// Which of the stains are on one strip.
pub data Span { from: u32, to: u32 }

pub data Surf {
  sheets: gpu.Buffer<Sheet>,
  fronts: gpu.Buffer<Front>,
  stains: gpu.Buffer<Stain>,
  spans: gpu.Buffer<Span>,
}

pub fn Surf.of(waves: [Wave], stains: Stains) -> Surf {
  var sheets = List<Sheet>(), fronts = List<Front>()
  for wave in waves {
    farthest = wave.fronts.map(front => front.reach).max() else 0
    sheets.push(Sheet {
      first: u32(fronts.size),
      seed: wave.seed,
      farthest,
      // A person's wave begins in plain sight, so it fades in.
      opacity: min(F32(wave.ticks) / 18, 1),
      is_running: wave.is_running(),
    })

    fronts.extend(wave.fronts)
  }

  var all_stains = List<Stain>(), spans = List<Span>()
  for on_strip in stains.strips {
    spans.push(Span { from: u32(all_stains.size), to: u32(all_stains.size + on_strip.size) })
    all_stains.extend(on_strip)
  }

  Surf {
    sheets: gpu.Buffer.of(sheets),
    fronts: gpu.Buffer.of(fronts),
    stains: gpu.Buffer.of(all_stains),
    spans: gpu.Buffer.of(spans),
  }
}

pub fn Surf.front_at(self, sheet: Sheet, x: F32) -> Front {
  (fronts, middle) = (@fronts.items(), sheet.first +% middle_strip(x))
  blend(fronts[middle -% 1], fronts[middle], fronts[middle +% 1], x)
}

pub fn Surf.stains_at(self, x: F32) -> Span { @spans.items()[middle_strip(x)] }

fn middle_strip(x: F32) -> u32 { u32(x.to_int_clamped(1, strip_count - 2)) }

// Blends the nearest three strips, so that the edge is a smooth curve even from close up.
pub fn blend(left: Front, middle: Front, right: Front, x: F32) -> Front {
  within = clamp(x - F32(middle_strip(x)), 0, 1)
  (of_left, of_right) = ((1 - within) * (1 - within) / 2, within * within / 2)
  left * of_left + middle * (1 - of_left - of_right) + right * of_right
}
