// Handles a hygienist's connection. A reply is any number of lines, and then one that begins with
// OK or ERR. A change gets its OK only once it's on disk.
import error
import net
import zone { Zone }
import server/auth_throttle
import server/config
import server/listener
import server/rules
import server/saved_state
import ./calendar
import ./decibels
import ./layout
import ./protocol { Request }
import ./rejection { Rejection }
import ./reports
import ./shutdown
import ./state { database, State }

const max_line_size = 4_096

pub const options: listener.Options = listener.Options {
  idle_timeout: 15m,  // A person may be typing.
  request_read_timeout: 60s,
  shutdown_timeout: shutdown.timeout,
}

pub fn handle_connection(
  edit connection: listener.Connection,
  hygienists: config.Tokens,
  clocks: Zone,
) {
  claim before serve_requests(_, _) {
    any auth_throttle.verify_token_text(_, _, tokens) returned :valid(_) {
      identical(tokens, hygienists)
    }
  }

  if not sign_in(edit connection, hygienists) { return connection.send(refusal(:token)) }
  connection.send("OK\n")
  serve_requests(edit connection, clocks)
}

fn sign_in(edit connection: listener.Connection, hygienists: config.Tokens) -> Bool {
  token = protocol.parse_sign_in(connection.read_line(max_line_size)) else return false
  auth_throttle.verify_token_text(connection.socket, token, hygienists) is :valid(_)
}

fn serve_requests(edit connection: listener.Connection, clocks: Zone) {
  loop {
    connection.mark_idle()  // A shutdown doesn't wait for a connection that is between requests.
    line = connection.read_line(max_line_size)
    lines = respond_in_time(protocol.parse(line), clocks) catch e {
      match e {
        // The client may be speaking another protocol, so its later lines mustn't run as commands.
        Rejection(:unknown) => return connection.send(refusal(:unknown))
        Rejection(reason) => connection.send(refusal(reason))
        error.Error(failure) => {
          Log.line("the store failed: {failure}")
          connection.send("ERR down: the store failed, and a change may or may not be saved\n")
        }
      }

      continue
    }

    for text in lines { connection.send("{text}\n") }
    connection.send("OK\n")
  }
}

pub fn send_goodbye(socket: net.Conn, reason: listener.EndReason) {
  match reason {
    :full => _ = Net.write(socket, "ERR busy: there are too many connections\n")
    :too_long => _ = Net.write(socket, "ERR line: a line has {max_line_size} bytes at most\n")
    :draining | :idle | :stopped(_) | :closed | :aborted => {}
  }
}

fn refusal(reason: Rejection) -> Text { "ERR {reason.code()}: {reason.explanation}\n" }

fn respond_in_time(request: Request, clocks: Zone) -> List<Text> {
  shutdown.if_in_time(request.is_report(), () => respond(request, clocks))
}

// Returns the lines that come before OK.
fn respond(request: Request, clocks: Zone) -> List<Text> {
  // A change is confirmed only once it's saved, and no other request changes anything.
  claim if request is :set_criterion(_) | :set_rota(..) | :drop_rota(..)
      or request is :set_assumed_level(..) | :drop_assumed_level(_) {
    fails or saved_state.Database.change returned _
  } else {
    saved_state.Database.change never called
  }

  // What's confirmed is the change that was asked for.
  claim if succeeds {
    match request {
      :set_criterion(criterion) => State.set_criterion(criterion: criterion) returned _
      :set_rota(job, from, rota) => State.set_rota(job: job, from: from, rota: rota) returned _
      :drop_rota(job, from) => State.drop_rota(job: job, from: from) returned _
      :set_assumed_level(area, level) =>
        State.set_assumed_level(area: area, level: level) returned _
      :drop_assumed_level(area) => State.drop_assumed_level(area: area) returned _
      else => true
    }
  }

  // Every report names the zone that its shifts were placed in.
  claim before calendar.stays(_, _, used) { identical(used, clocks) }
  claim if succeeds and request.is_report() { reports.names_zone(result, clocks) }

  match request {
    :set_criterion(criterion) => save(state => state.set_criterion(criterion))
    :show_criterion => [layout.criterion_text(database.state().chosen_criterion(), :day)]
    :set_rota(job, from, rota) => save(state => state.set_rota(job, from, rota))
    :drop_rota(job, from) => save(state => state.drop_rota(job, from))
    :list_jobs => database.state().jobs().map(job => "{job}")
    :list_rotas(job) =>
      database.state().rotas_of(job).map(((from, rota)) => "{from} {rota.words()}")
    :set_assumed_level(area, level) => save(state => state.set_assumed_level(area, level))
    :drop_assumed_level(area) => save(state => state.drop_assumed_level(area))
    :list_assumed_levels =>
      database.state().assumed_levels().map((area, level) => "{area} {decibels.text(level)}")
    :report_day(date) => reports.day(date, clocks).summary()
    :report_job(job, date) => reports.day(date, clocks).job_report(job)
    :what_if(job, date, proposed) => reports.day(date, clocks).what_if(job, proposed)
    :report_week(from) => reports.week_from(from, clocks).summary()
    :report_job_week(job, from) => reports.week_from(from, clocks).job_report(job)
    :what_if_week(job, from, proposed) => reports.week_from(from, clocks).what_if(job, proposed)
  }
}

// Makes a change, whose reply has no lines before its OK.
fn save(apply: pure fn(edit State) fails Rejection uses nothing) -> List<Text> {
  database.change(rules.no_caller(), (state, _) => apply(edit state))
  []
}
