// HYGIENISTS=name:token,… METERS=area:token,…
// noisedose --listen HOST:PORT --meters HOST:PORT --zone NAME [--data DIR]
//
// Works out each job's daily noise dose. README.md describes the protocol.
import cli
import net
import system
import tasks
import tzdata
import zone { Zone }
import server/config
import server/listener
import server/saved_state
import server/saved_state_disk
import ./meters
import ./names { Name }
import ./shutdown
import ./state { database }
import ./talk
import ./turns { Turns }

// The saved data is reached only by a hygienist who has signed in, or to save a meter's reading.
claim never uses saved_state.Database.state except [talk.serve_requests]
claim never uses saved_state.Database.change except [talk.serve_requests, meters.save]
claim never uses talk.serve_requests except [talk.handle_connection]
claim never uses meters.save except [meters.answer]

// A hygienist can't speak for a meter, or a meter for a hygienist.
claim never uses state.State.record except [meters.save]
claim never uses state.State.set_criterion except [talk.serve_requests]
claim never uses state.State.set_rota except [talk.serve_requests]
claim never uses state.State.drop_rota except [talk.serve_requests]
claim never uses state.State.set_assumed_level except [talk.serve_requests]
claim never uses state.State.drop_assumed_level except [talk.serve_requests]

data Options is cli.Cli {
  listen: net.Address,  // where hygienists connect, by TCP
  meters: net.Address,  // where meters send readings, by UDP
  zone: Text,           // the factory's time zone, such as Europe/London
  data: cli.File?,      // the folder for saved data (data by default)
}

type Callers { hygienists: config.Tokens, meters: config.Tokens }

fn read_callers() -> Callers {
  callers = Callers {
    hygienists: config.tokens_from_env("HYGIENISTS"),
    meters: config.tokens_from_env("METERS"),
  }

  if callers.meters.names().any(area => Name.of(area) is none) {
    fail config.exit_error(2, "an area's name in METERS is 1 to 32 of a-z, 0-9, - and _")
  }

  if callers.meters.overlaps(callers.hygienists) {
    fail config.exit_error(2, "a meter can't have a hygienist's token")
  }

  callers
}

fn serve(options: Options, callers: Callers, clocks: Zone) {
  // This covers the store's other ways to read or write too.
  claim never uses saved_state.Store except [talk.serve_requests, meters.save]

  socket = net.listen_udp(options.meters.host, options.meters.port)
  has_listened = listener.serve(
    options.listen.host,
    options.listen.port,
    talk.options,
    port => Console.line("listening on {options.listen.line_with_port(port)}"),
    connection => talk.handle_connection(edit connection, callers.hygienists, clocks),
    talk.send_goodbye,
    background: () => {
      _ = tasks.all(() => serve_meters(socket, callers.meters), shutdown.count_down)
    },
  )
  if not has_listened { tasks.quit(1) }
}

fn serve_meters(socket: net.Socket, tokens: config.Tokens) {
  meters.serve(socket, tokens)
  if not tasks.is_canceled() {
    Log.line("the meters' socket failed")
    tasks.quit(1)
  }
}

// The exit code is 2 for a bad setting, 3 if the data is in use, 4 if it's damaged, and 1 for any
// other failure.
fn main() {
  system.private_file_modes()  // so that this machine's other users can't read what it saves
  options = cli.read<Options>("noisedose")
  callers = read_callers()
  clocks =
    tzdata.load(options.zone) else fail config.exit_error(2, "--zone isn't a known time zone")
  data: Path = options.data?.path() else "data"
  with saved_state.Store = saved_state_disk.open_in(database, data), Turns = turns.one_at_a_time() {
    database.upkeep().run(() => serve(options, callers, clocks))
  }
}
