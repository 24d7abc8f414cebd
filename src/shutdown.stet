// Shares out a shutdown's time, so that every request that's waiting gets a reply. The time counts
// once for the whole server, from the signal, and `count_down` keeps it. A request gets
// `Rejection.stopping` in one of three ways, depending on where it is when its time runs out:
//
// 1. If it hasn't begun, `if_in_time` refuses it.
// 2. If it's a report that has begun, `if_in_time` cancels it, which only makes its waits fail. A
//    report that's between two rows finds that out in `pause_between_rows`.
// 3. One that's reading the store sees the read fail, and asks `refuse_if_canceled` why.
//
// The countdown shares the core with the requests, so turns.stet keeps them from making it late.
import net { Signal }
import tasks
import ./rejection { Rejection }
import ./turns

// The listener ends every connection 0.6 s before this, with no reply to what's still waiting.
pub const timeout = 4s

// These leave time to refuse the rest.
const time_for_reports = 2.5s
const time_for_other_requests = 3s

// What the server still has time for.
type TimeLeft = for_anything | for_all_but_reports | for_nothing

type Countdown { left: TimeLeft = :for_anything }

shared port Shutdown = Countdown { time_left, set_time_left }

default Shutdown = Countdown {}

const time_ran_out = tasks.Notify.new()

fn Countdown.time_left(self) -> TimeLeft { @left }

fn Countdown.set_time_left(edit self, left: TimeLeft) {
  @left = left
  time_ran_out.wake_all()
}

// Returns when there's no time left, or when it's canceled.
pub fn count_down() {
  if Signal.wait_for_term() is not :stop { return }
  if tasks.sleep(time_for_reports) is not :woke { return }
  Shutdown.set_time_left(:for_all_but_reports)
  if tasks.sleep(time_for_other_requests - time_for_reports) is not :woke { return }
  Shutdown.set_time_left(:for_nothing)
}

// Runs a request in its turn, unless it's too late by then. A report that has begun is canceled
// when its time is up, but a change is left to finish, so that its reply can say whether it was
// saved.
pub fn if_in_time<E>(is_report: Bool, respond: fn() -> List<Text> fails E) -> List<Text>
    fails E | Rejection {
  // A request that's already late skips the line, so a backlog is refused at once. Any other may
  // become late while it waits there.
  if not has_time(is_report) { fail Rejection.stopping }
  got_turn = turns.wait_to_begin()
  if not got_turn or not has_time(is_report) { fail Rejection.stopping }

  if is_report { tasks.cancel_on_wake(time_ran_out, respond) } else { respond() }
}

// Lets other work run, and refuses the report if it was canceled.
pub fn pause_between_rows() fails Rejection {
  if not turns.wait_for_next_row() { fail :stopping }
}

// A read that failed because it was canceled mustn't be reported as a fault of the store.
pub fn refuse_if_canceled() fails Rejection {
  if tasks.is_canceled() { fail :stopping }
}

fn has_time(is_report: Bool) -> Bool {
  match Shutdown.time_left() {
    :for_anything => true
    :for_all_but_reports => not is_report
    :for_nothing => false
  }
}
