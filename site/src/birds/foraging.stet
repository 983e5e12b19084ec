// What a bird does on foot. It's given the sand and the water's edge as they are now, and never the
// waves themselves.
import shading { Vec2, direction, sign, sin, vec2 }
import /site/src/rules/sand { Strip, taken_from, were_only_probed }
import /site/src/rules/waterline { Waterline }
import /site/src/shore/layout { from_centimeters, row_at, strip_at, tick_seconds }
import ./bird { Bird, at_most, is_moderate, sprinting_speed, walking_speed }

// The bill is deepest halfway through a probe.
pub const probe_ticks = 14
const rest_ticks = 1200

// A bird with no plan stays this far up the beach.
const safe_y: F32 = 54

// It takes this many ticks to get up to speed, so a bird looks that far ahead in its plan.
const reaction_ticks = 22

// A bird also keeps to its lane and stops to probe, so it counts on only this much of a walk.
const walking_headway = walking_speed * 0.9

// A bird hovers about the line that it makes for, so this far below one still counts as on it.
const leeway: F32 = 0.5

// `lane_x` is where its party would have it be along the shore, and `jostle` is its neighbors'
// push.
pub fn tick(edit bird: Bird, water: Waterline, edit strips: [Strip], lane_x: F32, jostle: Vec2) {
  claim were_only_probed(strips, old strips)
  claim bird.energy.meals - old bird.energy.meals == taken_from(strips) - old taken_from(strips)

  // A bird that's low on energy doesn't pay to follow the water's edge if it doubts its plan, and
  // one that's nearly out never does. They still pay to get back to where they're safe.
  spec is_in_doubt = old (bird.memory.plan is some(plan) and plan.doubt > 25)
  spec is_low = old bird.energy.left < (if is_in_doubt { 3600 } else { 450 })
  spec is_clear = old (bird.at.y > brink_y(bird, water) - 0.5)
  claim after Bird.stride(_, wanted, _) returned _ {
    if is_low and is_clear and is_moderate(old bird.velocity) and is_moderate(wanted) {
      bird.activity is :probing | :resting or bird.energy == old bird.energy
    }
  }

  // Whether it's feeding or resting, and whatever its energy, it takes its place from such a line.
  claim before Bird.place_behind(_, front_y) { is_allowed(front_y, old bird, water) }

  lowest = lowest_y(bird, water)
  is_safe = keeps_to(bird, lowest)
  if bird.at.y < from_centimeters(water.level) {
    bird.start(:paddling)
    bird.stride(vec2(0, walking_speed * 0.9))
  } else if bird.activity == :probing and bird.ticks < probe_ticks and is_safe {
    bird.velocity *= 0.5
    bird.stride(Vec2.zero())
    if bird.ticks == probe_ticks / 2 { feed(edit bird, edit strips) }
  } else if bird.activity == :resting and bird.ticks < rest_ticks {
    go_to_roost(edit bird, lane_x, lowest, jostle)
  } else if is_safe and wants_to_probe(bird, strips) {
    bird.start(:probing)
    bird.velocity = Vec2.zero()
  } else {
    goal = vec2(lane_x, bird.place_behind(lowest))
    follow_the_edge(edit bird, water, goal, jostle + lure(bird, strips))
  }
}

// Whether a place is clear of the water, and isn't below the limit of the bird's plan.
spec fn is_allowed(y: F32, bird: Bird, water: Waterline) -> Bool {
  y >= F32(water.level) / 10 + 1
    and if bird.memory.plan is some(plan) { y >= F32(plan.limit(water.now)) / 10 }
}

fn keeps_to(bird: Bird, line_y: F32) -> Bool { bird.at.y > line_y - leeway }

// The lowest place that a bird works out for itself. A walker turns before it gets to the brink.
fn lowest_y(bird: Bird, water: Waterline) -> F32 {
  claim is_allowed(result, bird, water)
  claim result >= brink_y(bird, water)

  brink = brink_y(bird, water)
  if bird.spares_its_legs() { max(brink, walkable_y(bird, water.now)) } else { brink }
}

// Below this any bird has to hurry back, to keep to its plan and out of the water. It gives rising
// water more room.
fn brink_y(bird: Bird, water: Waterline) -> F32 {
  claim is_allowed(result, bird, water)

  room: F32 = if water.is_rising { 3.5 } else { 1.2 }
  max(planned_y(bird, water.now), from_centimeters(water.level) + room)
}

fn planned_y(bird: Bird, now: Int) -> F32 {
  plan = bird.memory.plan else return safe_y
  from_centimeters(plan.limit(now + reaction_ticks))
}

// The lowest place from which it could walk back to its refuge in time.
fn walkable_y(bird: Bird, now: Int) -> F32 {
  plan = bird.memory.plan else return safe_y
  walk = F32(max(plan.back_by - now - reaction_ticks, 0)) * tick_seconds * walking_headway
  from_centimeters(plan.refuge) - walk
}

fn follow_the_edge(edit bird: Bird, water: Waterline, goal: Vec2, nudge: Vec2) {
  if bird.spares_its_legs() {
    walk_toward(edit bird, water, goal, nudge)
  } else {
    run_toward(edit bird, goal, nudge)
  }

  bird.start(
    if bird.velocity.y < -1 {
      :chasing
    } else if bird.velocity.y > walking_speed {
      :retreating
    } else {
      :waiting
    }
  )
}

fn run_toward(edit bird: Bird, goal: Vec2, nudge: Vec2) {
  bird.stride(course(bird, goal, may_swerve: true) + nudge)
}

fn walk_toward(edit bird: Bird, water: Waterline, goal: Vec2, nudge: Vec2) {
  // It has no speed to spare for swerving on its way back.
  wanted = course(bird, goal, may_swerve: goal.y <= bird.at.y)
  if keeps_to(bird, brink_y(bird, water)) {
    bird.stride(wanted + nudge, may_run: false)
  } else {
    // Walkers get back late and all at once, so one below the brink runs, and gives no ground.
    bird.stride(wanted + vec2(nudge.x, max(nudge.y, 0)))
  }
}

// The velocity that a bird would like, on its way to a goal.
fn course(bird: Bird, goal: Vec2, may_swerve: Bool) -> Vec2 {
  climb = (goal.y - bird.at.y) * 5
  haste: F32 = if may_swerve { min(climb.abs(), 14) } else { 0 }

  // It casts about on the way down, and runs straighter with a wave behind it.
  swerve =
    sin(bird.traveled * (0.07 + bird.shyness * 0.08)) * haste * (if climb < 0 { 1.05 } else { 0.6 })
  drift = (goal.x - bird.at.x).clamp(-14, 14) * (0.14 + haste * 0.025)
  vec2(drift + swerve, climb.clamp(-19, 40))
}

fn go_to_roost(edit bird: Bird, lane_x: F32, lowest: F32, jostle: Vec2) {
  roost = vec2(lane_x, bird.place_behind(max(62, lowest)))

  if bird.at.y < lowest + 3 {
    bird.stride(at_most((roost - bird.at) * 5, sprinting_speed) + jostle)
  } else {
    // Once it's clear of the water it ambles, in loops.
    amble = direction(bird.traveled * (0.25 + bird.shyness * 0.3) * sign(bird.lane)) * 2
    bird.stride(at_most((roost - bird.at) * 0.2, 5) + amble + jostle)
  }
}

// It probes wherever it sees a morsel, and now and then on the off chance.
fn wants_to_probe(bird: Bird, strips: [Strip]) -> Bool {
  if bird.activity == :probing or bird.ticks < 5 or is_racing_past(bird) { return false }
  (strip, row) = (strip_at(bird.bill().x), row_at(bird.bill().y))
  strips[strip].offers_morsel(row)
    or (strips[strip].is_draining(row) and F32(bird.ticks) > 40 + bird.quirk * 70)
    or F32(bird.ticks) > 200 + bird.quirk * 300
}

// The top of the wet sand is the poorest, so strong birds run past it, and leave it to walkers.
fn is_racing_past(bird: Bird) -> Bool {
  plan = bird.memory.plan else return false
  bird.activity == :chasing
    and not bird.spares_its_legs()
    and bird.at.y > from_centimeters(plan.reach) * (0.45 + bird.shyness * 0.5)
}

// A bird veers toward a morsel that's just ahead and to one side.
fn lure(bird: Bird, strips: [Strip]) -> Vec2 {
  row = row_at(bird.at.y - 2)
  var pull: F32 = 0
  if strips[strip_at(bird.at.x - 1)].offers_morsel(row) { pull -= 7 }
  if strips[strip_at(bird.at.x + 1)].offers_morsel(row) { pull += 7 }
  vec2(pull, 0)
}

fn feed(edit bird: Bird, edit strips: [Strip]) {
  (bill, meals_before) = (bird.bill(), bird.energy.meals)
  (strip, row) = (strip_at(bill.x), row_at(bill.y))
  was_tossed = strips[strip].is_tossed[row]
  bird.energy.feed(edit strips[strip], row)
  if bird.energy.meals == meals_before { return }
  (bird.ticks_to_swallow, bird.was_meal_tossed) = (30, was_tossed)
  if not bird.energy.has_room_for_meal() { bird.start(:resting) }
}
