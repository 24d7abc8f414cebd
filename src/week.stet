// Adds up the days of a week.
import time { Date }
import ./dose { full_dose }
import ./exposure { Exposure, Source, Tally }
import ./names { Name }

// A day on which a shift begins, and that shift's assessment.
pub type WorkedDay { pub readonly date: Date, pub readonly assessed: Exposure }
  claim @assessed.is_consistent_for_a_shift()

pub fn WorkedDay.new(date: Date, take assessed: Exposure) -> WorkedDay {
  proved require assessed.is_consistent_for_a_shift()

  WorkedDay { date, assessed }
}

// ## What the claims mean

pub spec fn total_dose(days: [WorkedDay]) -> Int {
  days.sum(day => day.assessed.total.dose.units())
}

// Whether a tally has the dose and the minutes of all the days, each counted once.
pub spec fn is_total_of(tally: Tally, days: [WorkedDay]) -> Bool {
  tally.dose.units() == total_dose(days)
    and tally.measured == days.sum(day => day.assessed.total.measured)
    and tally.unmeasured == days.sum(day => day.assessed.total.unmeasured)
    and tally.overloaded == days.sum(day => day.assessed.total.overloaded)
}

// Whether the shift had a minute, and none was unmeasured or overloaded.
pub spec fn WorkedDay.is_fully_measured(self) -> Bool {
  @assessed.total.measured > 0
    and @assessed.total.unmeasured == 0
    and @assessed.total.overloaded == 0
}

// Each area of each day.
spec fn all_visits(days: [WorkedDay]) -> [Source] { days.flat_map(day => day.assessed.as_visited) }

// Whether a tally has the dose and the minutes of just that area's visits.
spec fn is_tally_of(area: Name, tally: Tally, visits: [Source]) -> Bool {
  tally.dose.units()
      == visits.sum(visit => if visit.area == area { visit.tally.dose.units() } else { 0 })
    and tally.measured
      == visits.sum(visit => if visit.area == area { visit.tally.measured } else { 0 })
    and tally.unmeasured
      == visits.sum(visit => if visit.area == area { visit.tally.unmeasured } else { 0 })
    and tally.overloaded
      == visits.sum(visit => if visit.area == area { visit.tally.overloaded } else { 0 })
}

// ## Judging a week

pub fn add_up(days: [WorkedDay]) -> Exposure {
  claim is_total_of(result.total, days)

  // Good days can't make up for one that wasn't measured.
  claim result.total.is_complete()
    == (not days.is_empty() and every day in days { day.is_fully_measured() })
  claim (result.verdict is :over) == (total_dose(days) > 5 * full_dose.units())
  claim (result.verdict is :within)
    == (total_dose(days) <= 5 * full_dose.units() and result.total.is_complete())

  // The areas account for the whole dose. Each is listed once with its own part, the largest first.
  claim result.sources.sum(source => source.tally.dose.units()) == result.total.dose.units()
  claim every source in result.sources { is_tally_of(source.area, source.tally, all_visits(days)) }
  claim every visit in all_visits(days) {
    any source in result.sources { source.area == visit.area }
  }

  claim every j, later in result.sources {
    every earlier in result.sources[..j] {
      earlier.area != later.area and earlier.tally.dose.units() >= later.tally.dose.units()
    }
  }

  exposure.judge(
    total_of(days),
    totals_by_area(days.flat_map(day => copy day.assessed.as_visited)),
    :week,
  )
}

fn total_of(days: [WorkedDay]) -> Tally {
  claim is_total_of(result, days)
  claim result.is_complete()
    == (not days.is_empty() and every day in days { day.is_fully_measured() })

  var total = Tally {}
  for at, day in days {
    invariant is_total_of(total, days[..at])
    invariant total.measured >= 0
      and total.unmeasured >= 0
      and total.overloaded >= 0
      and total.skipped_shifts >= 0
    invariant if at > 0 {
      total.is_complete() == every earlier in days[..at] { earlier.is_fully_measured() }
    } else {
      total == Tally {}
    }

    spec was_complete = at == 0 or total.is_complete()
    total = total.plus(day.assessed.total)
    prove total.is_complete() == (was_complete and day.is_fully_measured())
  }

  total
}

// The areas are in the order first visited.
fn totals_by_area(visits: [Source]) -> Map<Name, Tally> {
  claim result.values().sum(tally => tally.dose.units())
    == visits.sum(visit => visit.tally.dose.units())
  claim every area: Name { is_tally_of(area, result.get(area) else Tally {}, visits) }
  claim every visit in visits { result.has(visit.area) }

  var by_area = Map<Name, Tally>()
  for at, visit in visits {
    invariant by_area.values().sum(tally => tally.dose.units())
      == visits[..at].sum(each => each.tally.dose.units())
    invariant every area: Name {
      is_tally_of(area, by_area.get(area) else Tally {}, visits[..at])
    }

    by_area[visit.area] = (by_area.get(visit.area) else Tally {}).plus(visit.tally)
  }

  by_area
}

pub fn days_over(days: [WorkedDay]) -> Int {
  claim result == days.count(day => day.assessed.total.dose.units() > full_dose.units())

  days.count(day => day.assessed.verdict is :over)
}

// The day with the largest dose, and the first of equals, unless every dose is zero.
pub fn worst_day(days: [WorkedDay]) -> Date? {
  claim (result is none) == every day in days { day.assessed.total.dose.units() == 0 }
  claim if result is some(date) {
    any i, named in days {
      named.date == date
        and (every day in days {
          day.assessed.total.dose.units() <= named.assessed.total.dose.units()
        })
        and (every day in days[..i] {
          day.assessed.total.dose.units() < named.assessed.total.dose.units()
        })
    }
  }

  worst = try days.max_by(day => day.assessed.total.dose)
  if worst.assessed.total.dose.is_zero() { none } else { worst.date }
}
