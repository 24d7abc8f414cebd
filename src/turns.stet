// Lets hygienists' work onto the core a piece at a time. If many reports were ready to run at once,
// everything else would wait for a row of each, and a shutdown would miss its deadlines. Each wait
// returns false if the task was canceled.
import semaphore { Semaphore }
import tasks

pub shared port Turns = Semaphore

pub fn one_at_a_time() -> Semaphore { Semaphore.new(1) }

// This always lets the other tasks run, so requests that arrive together have to form a line.
pub fn wait_to_begin() -> Bool { wait_in_line(() => tasks.sleep(0s) is :woke) }

// A report that has the line to itself only pauses about once a millisecond.
pub fn wait_for_next_row() -> Bool { wait_in_line(tasks.yield_now) }

// The permit is held just for the pause, so work that waits for the disk holds nobody up.
fn wait_in_line(pause: fn() -> Bool) -> Bool {
  semaphore.with_permit(Turns, pause) catch _ { false }
}
