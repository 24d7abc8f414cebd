// Adds up the days of a week.
import time { Date }
import ./exposure { Exposure, Tally }
import ./names { Name }

// A day on which a shift begins, and that shift's assessment.
pub data WorkedDay { date: Date, assessed: Exposure }

pub fn add_up(days: [WorkedDay]) -> Exposure {
  var total = Tally {}
  for day in days { total = total.plus(day.assessed.total) }

  var by_area = Map<Name, Tally>()
  for source in days.flat_map(day => copy day.assessed.as_visited) {
    by_area[source.area] = (by_area.get(source.area) else Tally {}).plus(source.tally)
  }

  exposure.judge(total, by_area, :week)
}
