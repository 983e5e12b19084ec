import /site/src/helpers/strokes { wave_of }
import /site/src/shore/beach { Beach }
import /site/src/shore/layout { StripIndex }
import /site/src/shore/stains { Stains }
import /site/src/shore/wave { Wave }
import ./daylight { light_at }

type Tip = Int where 14 <= it <= 64
type Gap = Int where 0 <= it <= 90

// A stroke along the shore, and the ticks until the next.
data Dab { from: StripIndex, length: u8, tip: Tip, gap: Gap }

fn Dab.wave(self) -> Wave {
  wave_of([@from, @from + @length / 4].map(x => vec2(F32(x), F32(@tip))))
}

const close_up = Scene { time: 0, pixel_size: 0.04, light: light_at(0) }

fn surf_of(beach: Beach) -> Surf { Surf.of(beach.waves, beach.stains) }

// Places down the beach at x, with one on the line where each of the waves turned.
fn places_at(x: F32, waves: [Wave]) -> List<Vec2> {
  surf = Surf.of(waves, Stains())
  List.filled_by(31, k => vec2(x, F32(k * 2 + 5)))
    + surf.sheets.items().map(sheet => vec2(x, max(surf.front_at(sheet, x).reach, 5)))
}

test "whatever waves come, the sand looks as it would if every one were still drawn" (
  dabs: [Dab; 60],
  x: StripIndex,
) {
  set_time_limit(10m)
  var beach = Beach(1), every_wave = List<Wave>()
  for dab in dabs {
    beach.send(dab.wave())

    // A wave that has joined the last takes its place.
    latest = beach.waves[beach.waves.size - 1]
    if latest != dab.wave() { _ = every_wave.pop() }
    every_wave.push(latest)

    (surf, whole_surf) = (surf_of(beach), Surf.of(every_wave, Stains()))
    for at in places_at(F32(x) + 0.3, every_wave) {
      (shown, wanted) = (wetness_at(at, surf, close_up), wetness_at(at, whole_surf, close_up))
      expect (shown.damp - wanted.damp).abs() < 0.001
      expect (shown.soaked - wanted.soaked).abs() < 0.001
      expect (shown.gloss - wanted.gloss).abs() < 0.001

      // A wave that only just covers a line leaves a faint trace of it, beside its own.
      expect (shown.rim - wanted.rim).abs() < 0.1
    }

    for _ in 0..dab.gap {
      beach.tick()
      for edit wave in every_wave { wave.tick() }
    }
  }
}

// These are far enough apart that none joins another, which would change when its water comes.
test "no wave makes sand look drier than it would have looked without it" (
  dabs: [(Dab, Bool); 60],
  x: StripIndex,
) {
  set_time_limit(10m)
  var with_all = Beach(1), with_some = Beach(1)
  for (dab, is_in_both) in dabs {
    with_all.send(dab.wave())
    if is_in_both { with_some.send(dab.wave()) }

    (more, fewer) = (surf_of(with_all), surf_of(with_some))
    for at in places_at(F32(x) + 0.3, with_some.waves) {
      (wetter, drier) = (wetness_at(at, more, close_up), wetness_at(at, fewer, close_up))
      expect wetter.damp > drier.damp - 0.001
      expect wetter.soaked > drier.soaked - 0.001 and wetter.gloss > drier.gloss - 0.001
    }

    for _ in 0..40 + dab.gap / 3 {
      with_all.tick()
      with_some.tick()
    }
  }
}
