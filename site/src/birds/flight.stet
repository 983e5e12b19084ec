// Taking off, flying and landing.
import shading { Vec2, mix }
import /site/src/rules/waterline { Waterline }
import /site/src/shore/layout { from_centimeters, tick_seconds }
import ./bird { Bird, at_most, is_moderate }
import ./party { Party }

const top_speed: F32 = 62

// A bird won't take off with less energy than this.
const reserve = 200

pub fn should_take_off(bird: Bird, water: Waterline, party: Party) -> Bool {
  spec clearance = bird.at.y - F32(water.level) / 10

  // Any bird with 200 energy gets out of the way of water at its feet, and no other takes off.
  claim if bird.energy.left < 200 { not result } else if clearance < 0.3 { result }

  // One that's low on energy spends none on a fright unless it's near water that's a threat to it.
  claim if result and bird.energy.left < 3600 {
    clearance < 0.3 or (clearance < 9 and bird.memory.is_surprised_by(water))
  }

  distance = bird.at.y - from_centimeters(water.level)
  is_startled = distance < 0.3 or (distance < 9 and bird.memory.is_surprised_by(water))
  joins_the_others = not bird.is_hungry() and party.is_fright_felt(distance)
  bird.energy.left >= reserve and (is_startled or joins_the_others)
}

// A glide loses height, and gains no speed.
spec fn has_glided(bird: Bird, earlier: Bird) -> Bool {
  is_no_faster = bird.velocity.x.abs() <= earlier.velocity.x.abs()
    and bird.velocity.y.abs() <= earlier.velocity.y.abs()
  bird.activity != :flying
    and (if 0 < earlier.height <= 1000 { bird.height < earlier.height })
    and (if bird.is_airborne() and is_moderate(earlier.velocity) { is_no_faster })
}

pub fn tick(edit bird: Bird, water: Waterline, party: Party) {
  // A bird pays for the tick if it can. If it can't, it gets no more than a glide.
  claim if old bird.energy.left >= 2 {
    bird.energy.has_paid_for(:flying, old bird.energy)
  } else {
    bird.energy == old bird.energy and has_glided(bird, old bird)
  }

  if not bird.energy.spend(:flying) {
    glide(edit bird)
  } else if not bird.is_hungry() and party.place_in_wheel(bird) is some(place) {
    fly_toward(edit bird, place, 7 + bird.quirk * 5)
  } else {
    spot = landing_spot(bird, water, party)

    // It stays up for a moment at least, in case the rest of the party is about to follow.
    least_height: F32 = if bird.ticks < 40 { 3 } else { -1 }
    fly_toward(edit bird, spot, ((spot - bird.at).length() * 0.4 - 1.5).clamp(least_height, 8))
  }

  bird.at += bird.velocity * tick_seconds
  if bird.height <= 0 {
    (bird.height, bird.bank, bird.velocity) = (0, 0, at_most(bird.velocity, 10))
    bird.start(:waiting)
  }
}

fn landing_spot(bird: Bird, water: Waterline, party: Party) -> Vec2 {
  clear_of_water = from_centimeters(max(water.level + 60, bird.memory.plan?.refuge else 0))
  Vec2 { x: party.lane_x(bird), y: bird.place_behind(clear_of_water) }
}

fn fly_toward(edit bird: Bird, goal: Vec2, height: F32) {
  steering =
    (at_most((goal - bird.at) * 2.6, top_speed) - bird.velocity) * (0.06 + bird.quirk * 0.04)
  bird.velocity += steering
  bird.height = mix(bird.height, height, 0.035)
  bird.bank = mix(bird.bank, bird.facing.cross(steering).clamp(-1, 1), 0.12)
  bird.turn_toward(at_most(bird.velocity * 0.02, 0.3))
}

// With nothing left to beat its wings with, a bird comes down wherever it is.
fn glide(edit bird: Bird) {
  bird.start(:gliding)
  bird.velocity *= 0.97
  bird.height -= 0.15
}
