// The saved data.
import time { Date }
import server/saved_state
import server/store
import ./decibels { Level }
import ./dose { Criterion }
import ./minutes { Minute, MinuteNumber, Reading }
import ./names { Name }
import ./rejection { Rejection }
import ./rota { Rota, Shift }

// These quotas bound the size of a reply.
const max_jobs = 1_000
const max_rotas_per_job = 4_000
const max_assumed_areas = 100

pub type State {
  // There's no default, since the law differs from place to place.
  pub readonly criterion: Criterion? = none,

  // A rota is in force from the date in its key until the job's next one, so a new rota leaves the
  // reports of earlier days alone.
  rotas: store.Table<(Name, Date), Rota> = store.Table(),

  // What each area's meter heard. A minute with no readings has no row.
  heard: store.Table<(Name, MinuteNumber), Minute, store.OnDisk> = store.Table(),

  // The level that the hygienist assumes for an area's seconds that have no reading.
  assumed: store.Table<Name, Level> = store.Table(),
}

pub type AssumedLevels = Map<Name, Level>

pub State is store.Tables

pub State is saved_state.Stored {
  fn rules(before: State, after: State, edit tx: saved_state.Tx) {
    nothing_is_lost = after.heard.all_changes(before.heard, (_, earlier, later) => {
      (later else Minute {}).keeps(earlier else Minute {})
    })

    kept_readings = tx.keeps_rule("no saved level is lowered, or overload cleared", nothing_is_lost)
    proved require kept_readings
  }
}

pub const database = saved_state.Database<State>.new()

pub fn State.chosen_criterion(self) -> Criterion fails Rejection { @criterion else fail :no_limit }

pub fn State.set_criterion(edit self, criterion: Criterion) { @criterion = criterion }

// ## Rotas

// Every job that has a rota, in order of name.
pub fn State.jobs(self) -> List<Name> {
  var jobs = List<Name>(), next = @rotas.all().limit(1).keys()
  while next.first() is some((job, _)) {
    jobs.push(job)
    next = @rotas.all().after(job).limit(1).keys()
  }

  jobs
}

// A job's rotas and their first days, earliest first.
pub fn State.rotas_of(self, job: Name) -> List<(Date, Rota)> {
  @rotas.all().under(job).map(row => (row.key().1, row.value()))
}

// The shift that a job begins on a date, unless it's off or has no rota yet.
pub fn State.shift_on(self, job: Name, date: Date) -> Shift? {
  latest = @rotas.all().under(job).through((job, date)).reversed().limit(1)
  (from, in_force) = try latest.map(row => (row.key().1, row.value())).first()
  in_force.shift_after(date.day_number() - from.day_number())
}

spec fn State.differs_only_in_rota(self, was: State, job: Name, from: Date) -> Bool {
  identical(self, State { ..was, rotas: @rotas })
    and every key: (Name, Date) { key == (job, from) or @rotas.row(key) == was.rotas.row(key) }
}

pub fn State.set_rota(edit self, job: Name, from: Date, rota: Rota) fails Rejection {
  claim if succeeds { @rotas.row((job, from)) == rota }
  claim @differs_only_in_rota(old self, job, from)

  count = @rotas.count_under(job)
  if count == 0 and @jobs().size >= max_jobs { fail :full }
  if count >= max_rotas_per_job and not @rotas.has((job, from)) { fail :full }
  @rotas.put((job, from), rota)
}

pub fn State.drop_rota(edit self, job: Name, from: Date) fails Rejection {
  claim @rotas.row((job, from)) is none
  claim @differs_only_in_rota(old self, job, from)

  if not @rotas.has((job, from)) { fail :missing }
  @rotas.remove((job, from))
}

// ## Assumed levels

// They're in order of name.
pub fn State.assumed_levels(self) -> AssumedLevels {
  claim every area: Name { result.get(area) == @assumed.row(area) }

  Map.of_pairs(@assumed.all().to_list())
}

spec fn State.differs_only_in_assumed_level(self, was: State, area: Name) -> Bool {
  identical(self, State { ..was, assumed: @assumed }) and every other: Name {
    other == area or @assumed.row(other) == was.assumed.row(other)
  }
}

pub fn State.set_assumed_level(edit self, area: Name, level: Level) fails Rejection {
  claim if succeeds { @assumed.row(area) == level }
  claim @differs_only_in_assumed_level(old self, area)

  if @assumed.size() >= max_assumed_areas and not @assumed.has(area) { fail :full_of_levels }
  @assumed.put(area, level)
}

pub fn State.drop_assumed_level(edit self, area: Name) fails Rejection {
  claim @assumed.row(area) is none
  claim @differs_only_in_assumed_level(old self, area)

  if not @assumed.has(area) { fail :missing_level }
  @assumed.remove(area)
}

// ## Readings

// What's saved of one minute in one area.
pub spec fn State.saved(self, area: Name, number: MinuteNumber) -> Minute {
  @heard.row((area, number)) else Minute {}
}

pub fn State.record(edit self, area: Name, reading: Reading) {
  // The reading reaches every minute that it touches, in its own area, and no other.
  claim every place: Name, number: MinuteNumber {
    if place == area and reading.touches(number) {
      reading.is_merged(number, (old self).saved(place, number), @saved(place, number))
    } else {
      @saved(place, number) == (old self).saved(place, number)
    }
  }

  claim identical(self, State { ..old self, heard: @heard })

  for number in reading.first_minute()..=reading.last_minute() {
    before = @heard.get((area, number)) else Minute {}
    @heard.put((area, number), before.with_reading(number, reading))
  }
}

// Every minute from `first` up to `end` in an area, whether or not anything was heard in it.
pub fn State.minutes_in(self, area: Name, first: MinuteNumber, end: MinuteNumber) -> List<Minute> {
  require first <= end
  claim result.size == end - first
  claim every number in first..end { result[number - first] == @saved(area, number) }

  var found = List.filled(end - first, Minute {})
  for row in @heard.all().from((area, first)).before((area, end)) {
    invariant every number in first..end {
      _rest.rows_left().has((area, number)) or found[number - first] == @saved(area, number)
    }

    found[row.key().1 - first] = row.value()
  }

  found
}
