// Receives readings by UDP. Each datagram is "TOKEN START SECONDS LEVEL ok|overload", and its token
// says which area it's from. A reading is confirmed once it's on disk, and a meter may send it
// again until it hears that.
import net
import tasks
import server/auth
import server/config
import server/rules
import server/saved_state
import ./decibels { Level }
import ./minutes { Reading, ReadingLength, UnixSecond }
import ./names { Name }
import ./state { database, State }

const max_datagram_size = 512

// Beyond this, datagrams wait in the system's buffer, which drops them when it's full.
const max_unsaved_readings = 1_024

// How far ahead of the server's clock a meter's may be. A reading from any later would make time
// count as measured before it has passed.
const max_clock_lead = 60s

data Datagram { sender: net.Peer, bytes: List<u8> }

// Returns when it's canceled, or if the socket fails.
pub fn serve(socket: net.Socket, meters: config.Tokens) {
  tasks.workers<Datagram>(
    max_tasks: max_unsaved_readings,
    limits: tasks.request_limits,
    () => next_datagram(socket),
    datagram => {
      // A reply that's lost is no worse than a datagram that is.
      if answer(datagram.bytes, meters) is some(reply) {
        _ = Udp.reply(socket, datagram.sender, "{reply}\n")
      }
    },
  )
}

fn next_datagram(socket: net.Socket) -> tasks.Next<Datagram> {
  var bytes = List<u8>()
  match Udp.receive(socket, edit bytes, max_datagram_size) {
    :ok(_, sender) => :ok(Datagram { sender, bytes })
    :refused | :timed_out => :not_yet
    :closed | :canceled | :malformed => :done
  }
}

// A stranger gets no reply, since the sender's address may be forged.
fn answer(datagram: [u8], meters: config.Tokens) -> Text? {
  claim before save(area, _) {
    any auth.verify_token_text(_, tokens) returned some(meter) {
      meter.subject == area and identical(tokens, meters)
    }
  }

  claim result is none or auth.verify_token_text returned some(_)

  // A reading is confirmed only once it's saved.
  claim if result is some(reply) and reply.starts_with("OK") { save returned _ }

  words = datagram.utf8_lossy().words().list()
  meter = try auth.verify_token_text(try words.first(), meters)
  area = Name.of(meter.subject) else panic("main checks the areas' names")
  reading = parse_reading(words[1..]) else return "ERR bad"

  span = "{reading.start} {reading.seconds}"
  end = reading.start + reading.seconds
  if end > (Clock.now() + max_clock_lead).seconds() { return "ERR future {span}" }
  save(area, reading) catch e {
    Log.line("can't save a reading from {area}: {e}")
    return "ERR down {span}"
  }

  "OK {span}"
}

fn save(area: Name, reading: Reading) {
  claim if succeeds {
    saved_state.Database.change returned _ and State.record returned _
  }

  claim before State.record(_, place, recorded) { place == area and recorded == reading }

  // The store ends the task if it can't read the minute, and this makes a failure of that.
  tasks.isolated(
    () => database.change(rules.no_caller(), (state, _) => state.record(area, reading))
  )
}

// The last word is required, so that a datagram that's cut short can't lose its overload.
fn parse_reading(words: [Str]) -> Reading? {
  [start, seconds, level, status] = words else return none
  if status != "ok" and status != "overload" { return none }
  Reading {
    start: try UnixSecond.of(try start.to_int()),
    seconds: try ReadingLength.of(try seconds.to_int()),
    level: try Level.of(try decibels.parse(level)),
    overloaded: status == "overload",
  }
}

expect parse_reading(["600", "5", "140.1", "overload"])
  == Reading { start: 600, seconds: 5, level: 1_401, overloaded: true }

expect parse_reading([each("-1", "1.5", "9223372036854775807"), "5", "90", "ok"]) is none
expect parse_reading(["600", each("0", "61"), "90", "ok"]) is none
expect parse_reading(["600", "5", each("-0.1", "200.1", "inf"), "ok"]) is none
expect parse_reading(["600", "5", "90", each("over", "OK")]) is none
