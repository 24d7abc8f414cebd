import error
import system { FakeDisk }
import server/rules
import server/saved_state_disk
import ./minutes { Reading }
import ./rota { Stint }

with Fs, Disk, FileInfo, FileControl = FakeDisk.new()

const first_day = Date { year: 1970, month: 1, day: 1 }

fn minute_in(area: Name) -> Shift { Shift { start: 0, stints: [Stint { area, minutes: 1 }] } }

// Saves a job that spends one minute in the press shop, and what was heard there.
fn day_of_one_job() -> Day {
  database.change(rules.no_caller(), (state, _) => {
    state.set_criterion(Criterion { limit: 850, exchange_rate: 30 })
    state.set_rota("setter", first_day, :works(minute_in("press")))
    state.record("press", Reading { start: 0, seconds: 60, level: 800, overloaded: false })
  })

  day(first_day, Zone.new_utc())
}

// test/shutdown.py checks the reply that this leads to.
test "each kind of report is refused once its task has been canceled" {
  with saved_state.Store = saved_state_disk.open_in(database, "data") {
    today = day_of_one_job()
    expect today.summary()[2].starts_with("setter  within")
    _ = tasks.within(1s, () => {
      _ = tasks.sleep(2s)
      expect today.summary() fails Rejection.stopping
      expect today.job_report("setter") fails Rejection.stopping
      expect today.what_if("setter", minute_in("weld")) fails Rejection.stopping
    })
  }
}

test "readings that can't be read from the disk aren't taken for unmeasured minutes" {
  var opened = saved_state_disk.open_in(database, "data")
  opened.fail_reads("weld")
  with saved_state.Store = edit opened {
    today = day_of_one_job()
    expect today.job_report("setter").has("verdict within")
    expect today.what_if("setter", minute_in("weld")) fails error.Error { status: 503, .. }
  }
}
