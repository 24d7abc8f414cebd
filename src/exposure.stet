// Adds up the minutes of a shift, and decides whether the job is within the limit.
import ./decibels { Level }
import ./dose { Criterion, Dose, full_dose, no_dose, Period }
import ./minutes { Minute }
import ./names { Name }

// Where the job was for one minute of its shift, what that area's meter heard, and the level that's
// assumed there. That level adds to the dose, but it doesn't make a minute measured.
pub data ShiftMinute { area: Name, heard: Minute, assumed: Level? = none }

// The first three counts are of minutes. The dose includes the seconds that were heard or assumed
// in an unmeasured minute, so with any that are unmeasured or overloaded, the real dose is at least
// this, unless an area was quieter than assumed.
pub data Tally {
  dose: Dose = no_dose,
  measured: Int = 0,
  unmeasured: Int = 0,
  overloaded: Int = 0,
  skipped_shifts: Int = 0,  // These have no minutes, since the clocks jumped over them.
}

pub data Source { area: Name, tally: Tally }

// In order of urgency.
pub type Verdict = over | unknown | within

// A shift's or a week's.
pub data Exposure {
  verdict: Verdict,
  total: Tally,
  sources: List<Source>,     // its areas, from the largest dose to the smallest
  as_visited: List<Source>,  // the same, in the order first visited
}

// ## What the claims mean

pub spec fn is_fully_heard(minute: Minute) -> Bool {
  every second in 0..60 { minute.levels[second] is not none }
}

spec fn dose_at(second: Level?, criterion: Criterion) -> Int {
  if second is some(level) { criterion.dose_per_second(level).units() } else { 0 }
}

spec fn dose_during(minute: ShiftMinute, criterion: Criterion) -> Int {
  minute.heard.levels.sum(heard => dose_at(heard else minute.assumed, criterion))
}

// What the readings alone add.
spec fn dose_heard(minute: Minute, criterion: Criterion) -> Int {
  minute.levels.sum(heard => dose_at(heard, criterion))
}

pub spec fn dose_of(shift: [ShiftMinute], criterion: Criterion) -> Int {
  shift.sum(minute => dose_during(minute, criterion))
}

spec fn dose_in(area: Name, shift: [ShiftMinute], criterion: Criterion) -> Int {
  shift.sum(minute => if minute.area == area { dose_during(minute, criterion) } else { 0 })
}

// Whether a tally has the dose and the counts of just that area's minutes.
spec fn is_tally_of(area: Name, tally: Tally, shift: [ShiftMinute], criterion: Criterion) -> Bool {
  tally.dose.units() == dose_in(area, shift, criterion)
    and tally.measured == shift.count(each => each.area == area and is_fully_heard(each.heard))
    and tally.unmeasured
      == shift.count(each => each.area == area and not is_fully_heard(each.heard))
    and tally.overloaded == shift.count(each => each.area == area and each.heard.overloaded)
}

// The main source is an area that no other exceeds, and there's one if there's any dose.
pub spec fn is_main_source(named: Source?, shift: [ShiftMinute], criterion: Criterion) -> Bool {
  main = named else return dose_of(shift, criterion) == 0
  dose_of(shift, criterion) != 0
    and is_tally_of(main.area, main.tally, shift, criterion)
    and every minute in shift {
      dose_in(minute.area, shift, criterion) <= main.tally.dose.units()
    }
}

// Whether the figures agree with each other as one shift's do, which a week relies on as it adds
// them up. No count is negative, the shift is skipped just if it has no minutes, it's over just if
// its dose is above a day's allowance, and its areas add up to that dose.
pub spec fn Exposure.is_consistent_for_a_shift(self) -> Bool {
  @total.measured >= 0
    and @total.unmeasured >= 0
    and @total.overloaded >= 0
    and @total.skipped_shifts == (if @total.measured + @total.unmeasured == 0 { 1 } else { 0 })
    and (@verdict is :over) == (@total.dose.units() > full_dose.units())
    and @as_visited.sum(source => source.tally.dose.units()) == @total.dose.units()
}

// ## Assessing a shift

pub fn assess(shift: [ShiftMinute], criterion: Criterion) -> Exposure {
  // Nobody is told that they're safe on the strength of missing or clipped readings.
  claim if result.verdict is :within {
    not shift.is_empty()
      and every minute in shift { is_fully_heard(minute.heard) and not minute.heard.overloaded }
  }

  // A job is over the limit as soon as its dose says so, and is within it once nothing could.
  claim (result.verdict is :over) == (dose_of(shift, criterion) > full_dose.units())
  claim if result.verdict is :unknown {
    shift.is_empty()
      or any minute in shift { not is_fully_heard(minute.heard) or minute.heard.overloaded }
  }

  claim result.total.measured == shift.count(minute => is_fully_heard(minute.heard))
  claim result.total.measured + result.total.unmeasured == shift.size
  claim result.total.overloaded == shift.count(minute => minute.heard.overloaded)
  claim result.total.dose.units() == dose_of(shift, criterion)

  // The areas account for the whole dose, and each has its own part.
  claim result.sources.sum(source => source.tally.dose.units()) == result.total.dose.units()
  claim every source in result.sources { is_tally_of(source.area, source.tally, shift, criterion) }

  // Each area of the shift is listed once, even if nothing was heard there, and no other is. They
  // go from the largest dose to the smallest.
  claim every minute in shift {
    any source in result.sources { source.area == minute.area }
  }

  claim every source in result.sources { source.tally.measured + source.tally.unmeasured > 0 }
  claim every j, later in result.sources {
    every earlier in result.sources[..j] {
      earlier.area != later.area and earlier.tally.dose.units() >= later.tally.dose.units()
    }
  }

  claim is_main_source(result.main_source(), shift, criterion)
  claim is_permutation(result.as_visited, result.sources) and result.is_consistent_for_a_shift()

  var total = Tally { skipped_shifts: if shift.is_empty() { 1 } else { 0 } }
  var by_area = Map<Name, Tally>()
  for at, minute in shift {
    invariant total.dose.units() == dose_of(shift[..at], criterion)
    invariant total.measured == shift[..at].count(each => is_fully_heard(each.heard))
    invariant total.unmeasured == shift[..at].count(each => not is_fully_heard(each.heard))
    invariant total.overloaded == shift[..at].count(each => each.heard.overloaded)
    invariant by_area.values().sum(each => each.dose.units()) == total.dose.units()
    invariant every area: Name {
      is_tally_of(area, by_area.get(area) else Tally {}, shift[..at], criterion)
    }

    invariant every each in shift[..at] { by_area.has(each.area) }
    invariant every _, each in by_area { each.measured + each.unmeasured > 0 }

    tally = tally_minute(minute, criterion)
    total = total.plus(tally)
    by_area[minute.area] = (by_area.get(minute.area) else Tally {}).plus(tally)
  }

  judge(total, by_area, :day)
}

pub fn judge(total: Tally, by_area: Map<Name, Tally>, period: Period) -> Exposure {
  claim result.sources.sum(source => source.tally.dose.units())
    == by_area.values().sum(tally => tally.dose.units())

  as_visited = by_area.map((area, tally) => Source { area, tally })

  // The sort is stable, so areas with equal doses stay in the order first visited.
  sources = as_visited.sorted_by(source => source.tally.dose.largest_first())
  Exposure { verdict: total.verdict(period), total, sources, as_visited }
}

// The area that contributes most, unless nothing was heard or assumed at all.
pub fn Exposure.main_source(self) -> Source? {
  if @total.dose.is_zero() { none } else { @sources[0] }
}

fn tally_minute(minute: ShiftMinute, criterion: Criterion) -> Tally {
  claim result.dose.units() == dose_during(minute, criterion)
  claim result.measured == if is_fully_heard(minute.heard) { 1 } else { 0 }
  claim result.unmeasured == 1 - result.measured
  claim result.overloaded == if minute.heard.overloaded { 1 } else { 0 }

  var dose = no_dose
  for at, heard in minute.heard.levels {
    invariant dose.units() == minute.heard.levels[..at].sum(each => dose_at(each, criterion))

    if heard is some(level) { dose = dose.plus(criterion.dose_per_second(level)) }
  }

  if minute.assumed is some(level) {
    gaps = minute.heard.levels.count(heard => heard is none)
    dose = dose.plus(criterion.dose_per_second(level).times(gaps))
  }

  proof assumed_level_only_fills_gaps(minute, criterion)
  measured = if minute.heard.is_measured() { 1 } else { 0 }
  Tally {
    dose,
    measured,
    unmeasured: 1 - measured,
    overloaded: if minute.heard.overloaded { 1 } else { 0 },
  }
}

pub fn Tally.plus(self, other: Tally) -> Tally {
  Tally {
    dose: @dose.plus(other.dose),
    measured: @measured + other.measured,
    unmeasured: @unmeasured + other.unmeasured,
    overloaded: @overloaded + other.overloaded,
    skipped_shifts: @skipped_shifts + other.skipped_shifts,
  }
}

// Whether the dose is the whole of it, and not just a lower bound. A shift that the clocks skipped
// has no minutes, and says nothing about the time that was worked in its place.
pub fn Tally.is_complete(self) -> Bool {
  @measured > 0 and @unmeasured == 0 and @overloaded == 0 and @skipped_shifts == 0
}

fn Tally.verdict(self, period: Period) -> Verdict {
  if @dose > period.allowance() { :over } else if @is_complete() { :within } else { :unknown }
}

// ## What an assumed level can't do

// Every reading keeps its own dose, and each second without one adds the assumed level's.
pub proof fn assumed_level_only_fills_gaps(minute: ShiftMinute, criterion: Criterion) {
  spec gaps = minute.heard.levels.count(heard => heard is none)

  claim dose_during(minute, criterion)
    == dose_heard(minute.heard, criterion) + gaps * dose_at(minute.assumed, criterion)

  only_gaps_are_filled(minute.heard.levels, minute.assumed, criterion)
}

proof fn only_gaps_are_filled(seconds: [Level?], assumed: Level?, criterion: Criterion) {
  claim seconds.sum(heard => dose_at(heard else assumed, criterion))
    == seconds.sum(heard => dose_at(heard, criterion))
      + seconds.count(heard => heard is none) * dose_at(assumed, criterion)

  if not seconds.is_empty() {
    only_gaps_are_filled(seconds[..seconds.size - 1], assumed, criterion)
  }
}

// No area's dose is less than its readings', or more unless it has a gap and an assumed level.
pub proof fn assumed_levels_hide_no_reading(
  area: Name,
  shift: [ShiftMinute],
  criterion: Criterion,
) {
  spec heard =
    shift.sum(each => if each.area == area { dose_heard(each.heard, criterion) } else { 0 })

  claim dose_in(area, shift, criterion) >= heard
  claim dose_in(area, shift, criterion) == heard or any minute in shift {
    minute.area == area and minute.assumed is not none and not is_fully_heard(minute.heard)
  }
}
