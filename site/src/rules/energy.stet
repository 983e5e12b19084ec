// A bird's energy. Meals are its only income, and running and flying are its only costs.
import ./sand { Morsel, Row, Strip }

pub const capacity = 9000
pub const meal_value = 900

pub type Amount = Int where 0 <= it <= capacity

// A bird arrives with the energy of this many earlier meals.
pub type EarlierMeals = Int where 0 <= it <= capacity / meal_value

// `cost` is what one tick of the effort takes.
pub table Effort | cost: Int {
  running        | 1
  flying         | 2
}

pub type Energy {
  pub readonly left: Amount,
  pub readonly meals: Size,
  pub readonly ticks_run: Size = 0,
  pub readonly ticks_flown: Size = 0,
}
  // The numbers are written out, so that a slip in the constants above can't hide here too.
  claim @left == 900 * @meals - 1 * @ticks_run - 2 * @ticks_flown

pub fn Energy.new(meals: EarlierMeals) -> Energy { Energy { left: meals * meal_value, meals } }

pub fn Energy.has_room_for_meal(self) -> Bool { @left <= capacity - meal_value }

// Probes one row, and eats what's there. A bird that's full leaves it in the sand.
pub fn Energy.feed(edit self, edit strip: Strip, row: Row) {
  spec is_fed =
    old (@left + meal_value <= capacity and strip.has_morsel[row] and strip.is_draining(row))

  claim @left == old @left + (if is_fed { meal_value } else { 0 })
  claim @meals - old @meals == strip.taken - old strip.taken

  claim if is_fed { not strip.has_morsel[row] } else { identical(strip, old strip) }
  claim strip.was_only_probed(old strip)

  if @has_room_for_meal() and strip.probe(row) is some(morsel) { @eat(morsel) }
}

// Eating uses the morsel up, so it can't feed a second bird.
fn Energy.eat(edit self, take _morsel: Morsel) {
  proved require @has_room_for_meal()
  claim @left == old @left + meal_value and @meals == old @meals + 1

  @left += meal_value
  @meals += 1
}

// Whether all that has happened since `earlier` is that one tick of an effort was paid for.
pub spec fn Energy.has_paid_for(self, effort: Effort, earlier: Energy) -> Bool {
  changes =
    (@left - earlier.left, @ticks_run - earlier.ticks_run, @ticks_flown - earlier.ticks_flown)
  @meals == earlier.meals and match effort {
    :running => changes == (-1, 1, 0)
    :flying => changes == (-2, 0, 1)
  }
}

// Pays for one tick of an effort. If the bird can't afford it, this takes nothing and returns
// false.
pub fn Energy.spend(edit self, effort: Effort) -> Bool {
  claim result == (old @left >= effort.cost)
  claim if result { @has_paid_for(effort, old self) } else { identical(self, old self) }

  if @left < effort.cost { return false }
  @left -= effort.cost
  match effort {
    :running => @ticks_run += 1
    :flying => @ticks_flown += 1
  }

  true
}
