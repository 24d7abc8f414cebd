import error
import sim
import system { FakeDisk }
import tasks
import server/rules
import server/saved_state_disk
import ./minutes { Reading, UnixSecond }
import ./rota { Stint }
import ./samples { niosh }
import ./turns

with Fs, Disk, FileInfo, FileControl = FakeDisk.new(), turns.Turns = turns.one_at_a_time()

const first_day = Date { year: 1970, month: 1, day: 1 }

fn minute_in(area: Name) -> Shift { Shift { start: 0, stints: [Stint { area, minutes: 1 }] } }

// Saves a limit, and that many jobs. Each spends one minute in an area of the same name, and that
// minute was heard.
fn save_jobs(count: Int) {
  database.change(rules.no_caller(), (state, _) => {
    state.set_criterion(niosh)
    for number in 0..count {
      name = Name.of("job{number}") else panic("it's a short name")
      state.set_rota(name, first_day, :works(minute_in(name)))
      state.record(name, Reading { start: 0, seconds: 60, level: 800, overloaded: false })
    }
  })
}

fn begin_day() -> Day { day(first_day, Zone.new_utc()) }
fn begin_week() -> Week { week_from(first_day, Zone.new_utc()) }

// test/shutdown.py checks the reply that this leads to.
test "each kind of report is refused once its task has been canceled" {
  with saved_state.Store = saved_state_disk.open_in(database, "data") {
    save_jobs(1)
    today = begin_day()
    expect today.summary()[2].starts_with("job0  within")
    this_week = begin_week()
    _ = tasks.within(1s, () => {
      _ = tasks.sleep(2s)
      expect today.summary() fails Rejection.stopping
      expect today.job_report("job0") fails Rejection.stopping
      expect today.what_if("job0", minute_in("weld")) fails Rejection.stopping
      expect this_week.summary() fails Rejection.stopping
      expect this_week.job_report("job0") fails Rejection.stopping
      expect this_week.what_if("job0", :works(minute_in("weld"))) fails Rejection.stopping
    })
  }
}

test "readings that can't be read from the disk aren't taken for unmeasured minutes" {
  var opened = saved_state_disk.open_in(database, "data")
  opened.fail_reads("weld")
  with saved_state.Store = edit opened {
    save_jobs(1)
    today = begin_day()
    expect today.job_report("job0").has("verdict within")
    expect today.what_if("job0", minute_in("weld")) fails error.Error { status: 503, .. }

    this_week = begin_week()
    expect this_week.job_report("job0").has("verdict unknown")
    expect this_week.what_if("job0", :works(minute_in("weld"))) fails error.Error {
      status: 503,
      ..,
    }
  }
}

// ## Reports on a busy server

fn save_many_jobs_to_files() {
  save_jobs(100)
  database.erase_removed_data()  // This moves the readings into the store's files.
}

fn hear_another_day(start: UnixSecond) {
  reading = Reading { start, seconds: 60, level: 900, overloaded: false }
  tasks.isolated(() => {  // as in meters.save
    database.change(rules.no_caller(), (state, _) => state.record("press", reading))
  })
}

// Stands for other callers' work, which takes a second whenever it gets its turn.
fn keep_core_busy() {
  while tasks.sleep(0s) is :woke { sim.block_core(1s) }
}

test "a long report is finished, though the store rewrites its files meanwhile" {
  set_time_limit(120s)
  with saved_state.Store = saved_state_disk.open_in(database, "data") {
    database.upkeep().run(() => {
      save_many_jobs_to_files()
      (report, _) = tasks.all(
        () => tasks.cancel_when(() => begin_day().summary(), keep_core_busy),
        () => {
          for second in 0..2 {
            hear_another_day(86_400 + second)
            database.erase_removed_data()
          }
        },
      )

      expect report.count(line => line.contains("within")) == 100
    })
  }
}

test "a report keeps the assumed levels that it began with, though it gets newer readings" {
  with saved_state.Store = saved_state_disk.open_in(database, "data") {
    save_jobs(1)
    database.change(rules.no_caller(), (state, _) => {
      state.set_rota("driver", first_day, :works(minute_in("yard")))
      state.set_assumed_level("yard", 1_300)
    })

    (today, this_week) = (begin_day(), begin_week())
    before = today.summary() + this_week.summary()
    expect before.count(line => line.starts_with("driver  over")) == 2
    database.change(rules.no_caller(), (state, _) => {
      state.drop_assumed_level("yard")
      state.set_assumed_level("job0", 1_300)
    })

    expect today.summary() + this_week.summary() == before
  }
}

type Meanwhile = reading | compaction | pause | new_limit | new_rota

fn carry_out(event: Meanwhile, start: UnixSecond) {
  match event {
    :reading => hear_another_day(start)
    :compaction => {
      hear_another_day(start)  // The store only rewrites files that have changed.
      database.erase_removed_data()
    }
    :pause => _ = tasks.sleep(15s)
    :new_limit => database.change(rules.no_caller(), (state, _) => {
      state.set_criterion(Criterion { limit: 600, exchange_rate: 50 })
    })
    :new_rota => database.change(rules.no_caller(), (state, _) => {
      for job in state.jobs() { state.set_rota(job, first_day, :works(minute_in("yard"))) }
    })
  }
}

fn each_report(period: Period) -> List<Text> {
  match period {
    :day => {
      today = begin_day()
      today.job_report("job0") + today.what_if("job0", minute_in("job1")) + today.summary()
    }
    :week => {
      this_week = begin_week()
      this_week.job_report("job0")
        + this_week.what_if("job0", :works(minute_in("job1")))
        + this_week.summary()
    }
  }
}

test "a report says what it would on an idle server, whatever happens after it begins" {
  set_time_limit(120s)
  (period, first, second) = (each(Period.all), each(Meanwhile.all), each(Meanwhile.all))
  with saved_state.Store = saved_state_disk.open_in(database, "data") {
    database.upkeep().run(() => {
      save_many_jobs_to_files()
      when_idle = each_report(period)
      (when_busy, _) = tasks.all(
        () => tasks.cancel_when(() => each_report(period), keep_core_busy),
        () => {
          _ = tasks.sleep(1ms)
          for i, event in [first, second, first, second] { carry_out(event, 86_400 + i) }
        },
      )

      expect when_busy == when_idle
    })
  }
}
