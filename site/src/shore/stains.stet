// What's left of waves that are over: the wet sand, and the thin line where each turned. A strip
// keeps only those that still show on it, so it's far cheaper to draw than the waves themselves.
import ./layout { strip_count, tick_seconds }
import ./wave { Front, Wave, damp_seconds }

// One wave's front on a strip, and on the two beside it, which the picture blends with it.
pub data Stain { left: Front, middle: Front, right: Front }

// A front that came no earlier and ran no less far leaves all the same sand at least as wet.
fn outdoes(front: Front, other: Front) -> Bool {
  front.age <= other.age and front.reach >= other.reach
}

fn Stain.hides(self, other: Stain) -> Bool {
  outdoes(@left, other.left) and outdoes(@middle, other.middle) and outdoes(@right, other.right)
}

pub fn Stain.farthest(self) -> F32 { max(@left.reach, max(@middle.reach, @right.reach)) }

fn Stain.has_dried(self) -> Bool { min(@left.age, min(@middle.age, @right.age)) > damp_seconds }

// Each strip's stains go from oldest to newest. The two end strips are drawn from their neighbors'.
pub type Stains { pub readonly strips: List<List<Stain>> }

pub fn Stains.new() -> Stains { Stains { strips: List.filled(strip_count, List<Stain>()) } }

pub fn Stains.add(edit self, wave: Wave) {
  for strip in 1..strip_count - 1 {
    stain = Stain {
      left: wave.fronts[strip - 1],
      middle: wave.fronts[strip],
      right: wave.fronts[strip + 1],
    }

    if stain.farthest() == 0 { continue }
    @strips[strip].retain(earlier => not stain.hides(earlier))
    @strips[strip].push(stain)
  }
}

pub fn Stains.tick(edit self) {
  for edit stains in @strips {
    for edit stain in stains {
      stain.left.age += tick_seconds
      stain.middle.age += tick_seconds
      stain.right.age += tick_seconds
    }

    stains.retain(stain => not stain.has_dried())
  }
}
