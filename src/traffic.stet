// How busy a page is: a count of its edits, which halves as each period passes.

pub const half_life = 10m

// An edit counts as many units, so that a page with one edit doesn't round to none at once.
const units_per_edit = 1024

// The store's own count of half-lives. It never goes back, even if the date does.
pub data Period { number: Size, began: Moment }

pub fn Period.advance_to(edit self, now: Moment) {
  claim @number >= old @number

  if now < @began { @began = now }
  passed = (now - @began).ms() / half_life.ms()
  @number += passed
  @began += half_life * passed
}

// `units` is the count as of `period`.
pub data Traffic { units: Size = 0, period: Size = 0 }

pub fn Traffic.of_one_edit(period: Size) -> Traffic { Traffic { units: units_per_edit, period } }

pub fn Traffic.units_in(self, period: Size) -> Size {
  claim result <= @units

  age = period - @period
  if age <= 0 { @units } else if age < 63 { @units >> age } else { 0 }
}

pub fn Traffic.edits_in(self, period: Size) -> Size { @units_in(period) / units_per_edit }

pub fn Traffic.add(edit self, other: Traffic) {
  period = max(@period, other.period)
  self = Traffic { units: @units_in(period) + other.units_in(period), period }
}

// Removes and returns the share that belongs to `part` out of `whole` items.
pub fn Traffic.take_share(edit self, part: Size, whole: Size) -> Traffic {
  require part <= whole, whole > 0

  share = @units / whole * part
  @units -= share
  Traffic { units: share, period: @period }
}
