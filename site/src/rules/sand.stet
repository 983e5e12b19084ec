// One strip of sand, from the low-water line to the dunes, and the morsels that are buried in it.

pub const row_count = 80

// Sand drains for this many ticks after the water was last on it. A tick is 1/60 of a second.
pub const drain_ticks = 130

pub type Row = Int where 0 <= it < row_count

// How many rows are under water, counting from the sea.
pub type Flood = Int where 0 <= it <= row_count

// Only `Strip.probe` can make a morsel, and nothing can copy one.
pub unique type Morsel { pub readonly row: Row }

// `dry_at` has the tick at which each row will have finished draining. `is_tossed` marks the
// rows whose morsel came from a person.
pub type Strip {
  now: Size = 0,
  pub readonly flood: Flood = 0,
  dry_at: List<Size>,
  pub readonly has_morsel: List<Bool>,
  pub readonly is_tossed: List<Bool>,
  pub readonly washed_in: Size = 0,
  pub readonly tossed_in: Size = 0,
  pub readonly taken: Size = 0,
} where dry_at.size == row_count and has_morsel.size == row_count and is_tossed.size == row_count
  // Every morsel that the sea or a person has brought is either still there, or was taken once.
  claim @washed_in + @tossed_in == @taken + @has_morsel.count(is_there => is_there)

  // The mark goes with its morsel, so one that the sea leaves there later doesn't pass for tossed.
  claim every row in 0..row_count { @has_morsel[row] or not @is_tossed[row] }

pub fn Strip.new() -> Strip {
  claim every row in 0..row_count { not result.is_draining(row) }

  nowhere = List.filled(row_count, false)
  Strip { dry_at: List.filled(row_count, 0), has_morsel: nowhere, is_tossed: nowhere }
}

// This is 0 for sand that's under water, and for sand that has drained.
pub fn Strip.ticks_to_drain(self, row: Row) -> Int {
  if row < @flood { 0 } else { max(@dry_at[row] - @now, 0) }
}

pub fn Strip.is_draining(self, row: Row) -> Bool { @ticks_to_drain(row) > 0 }

spec fn Strip.is_as_wet_as(self, other: Strip) -> Bool {
  @flood == other.flood
    and every row in 0..row_count { @ticks_to_drain(row) == other.ticks_to_drain(row) }
}

// The sea may have added some of its own, but the tossed ones are just those that there were.
pub spec fn Strip.has_every_morsel_of(self, earlier: Strip) -> Bool {
  every row in 0..row_count {
    (@has_morsel[row] or not earlier.has_morsel[row]) and @is_tossed[row] == earlier.is_tossed[row]
  }
}

// Whether all that has happened since `earlier` is that some morsels were taken from draining sand.
pub spec fn Strip.was_only_probed(self, earlier: Strip) -> Bool {
  @is_as_wet_as(earlier) and every row in 0..row_count {
    (@has_morsel[row] == earlier.has_morsel[row]
        or (earlier.has_morsel[row] and @ticks_to_drain(row) > 0))
      and @is_tossed[row] == (earlier.is_tossed[row] and @has_morsel[row])
  }
}

// Whether all that has happened since `earlier` is that some morsels were tossed into empty rows.
pub spec fn Strip.was_only_tossed_on(self, earlier: Strip) -> Bool {
  @is_as_wet_as(earlier) and @taken == earlier.taken and every row in 0..row_count {
    if earlier.has_morsel[row] {
      @has_morsel[row] and @is_tossed[row] == earlier.is_tossed[row]
    } else {
      @is_tossed[row] == @has_morsel[row]
    }
  }
}

// Lets one tick pass, after which the water covers `flood` rows.
pub fn Strip.tick(edit self, flood: Flood) {
  // Sand starts to drain only when the water leaves it, and from then on it can only dry.
  claim every row in 0..row_count {
    @ticks_to_drain(row)
      == if row < flood {
        0
      } else if row < old @flood {
        drain_ticks
      } else {
        max((old self).ticks_to_drain(row) - 1, 0)
      }
  }

  claim @flood == flood and @has_morsel == old @has_morsel and @taken == old @taken
  claim @is_tossed == old @is_tossed

  @now += 1
  for row in flood..@flood { @dry_at[row] = @now + drain_ticks }
  @flood = flood
}

// The sea can leave a new morsel only in an empty row that it covers.
pub fn Strip.wash_in(edit self, row: Row) {
  claim every other in 0..row_count {
    @has_morsel[other] == ((old @has_morsel)[other] or (other == row and row < @flood))
  }

  claim @taken == old @taken and @is_as_wet_as(old self) and @is_tossed == old @is_tossed

  if row >= @flood or @has_morsel[row] { return }
  @has_morsel[row] = true
  @washed_in += 1
}

// A person can leave one in any empty row, wet or dry.
pub fn Strip.toss_in(edit self, row: Row) {
  require not @has_morsel[row]
  claim @was_only_tossed_on(old self)
  claim every other in 0..row_count {
    @has_morsel[other] == ((old @has_morsel)[other] or other == row)
  }

  @has_morsel[row] = true
  @is_tossed[row] = true
  @tossed_in += 1
}

pub fn Strip.offers_morsel(self, row: Row) -> Bool { @has_morsel[row] and @is_draining(row) }

pub fn Strip.probe(edit self, row: Row) -> Morsel? {
  claim (result is not none) == old (@has_morsel[row] and @is_draining(row))
  claim if result is none {
    identical(self, old self)
  } else {
    row >= @flood and not @has_morsel[row] and @taken == old @taken + 1
  }

  claim every other in 0..row_count {
    other == row or @has_morsel[other] == (old @has_morsel)[other]
  }

  claim @was_only_probed(old self)

  if not @offers_morsel(row) { return none }
  @has_morsel[row] = false
  @is_tossed[row] = false
  @taken += 1
  Morsel { row }
}

pub spec fn were_only_probed(strips: [Strip], earlier: [Strip]) -> Bool {
  strips.size == earlier.size
    and every k in 0..strips.size { strips[k].was_only_probed(earlier[k]) }
}

pub spec fn taken_from(strips: [Strip]) -> Int { strips.sum(strip => Int(strip.taken)) }

pub spec fn morsels_in(strips: [Strip]) -> Int {
  strips.sum(strip => strip.has_morsel.count(is_there => is_there))
}
