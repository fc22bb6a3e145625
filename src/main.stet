// The command line. README.md describes the program.
import cli
import net
import settings
import system
import tasks
import server/listener
import server/state_machine
import ./analyze
import ./dispatch { Dispatch, Dispatcher }
import ./handout
import ./protocol
import ./state { Engine, TraceName }
import ./talk
import ./worker

// Measures scheduling latency in kernel traces, one chunk at a time.
type Mode =
  | serve(ServeOptions)      // keep traces, and hand their chunks to workers
  | work(WorkOptions)        // take chunks from a server, and replay them
  | analyze(AnalyzeOptions)  // send a kernel's recording, and print its worst waits

Mode is cli.Cli

data ServeOptions {
  listen: net.Address,    // where engineers and workers connect
  data: cli.File,         // the folder that holds the traces and their results
  lease: Duration = 60s,  // how long a worker has before its chunk is issued again
} where lease >= 1s, "--lease must be at least 1s"

data WorkOptions {
  server: settings.Peer,  // the server's HOST:PORT
}

type ChunkSize = Int where 1 <= it <= protocol.max_chunk_events

data AnalyzeOptions {
  file: cli.File,
  server: settings.Peer,       // the server's HOST:PORT
  trace: TraceName,            // the name to keep the recording under
  chunk: ChunkSize = 100_000,  // how many events go in each chunk
  patience: Duration = 150s,   // how long to go on with no chunk added, compared or counted
  allow_lost: Bool,            // go on past lost events, but measure no wait in a loss's gap
} where patience > 0s, "--patience must be more than 0s"

AnalyzeOptions is cli.Cli { file as "FILE", trace as "--trace NAME" }

fn main() {
  system.private_file_modes()  // so that this machine's other users can't read what it saves
  match cli.read<Mode>("chunkd") {
    :serve(options) => serve(options.listen, options.data.path(), options.lease)
    :work(options) => worker.run(options.server)
    :analyze(options) => analyze.run(
      options.server,
      options.trace,
      options.file.path(),
      options.chunk,
      options.patience,
      options.allow_lost,
    )
  }
}

fn serve(address: net.Address, folder: Path, lease_time: Duration) {
  with Engine = state_machine.new(), Dispatch = Dispatcher.new(lease_time) {
    state_machine.run(
      Engine,
      folder,
      state.new,
      config: state_machine.Config<state.Command> { may_grow: state.may_grow },
      execute: state.execute,
      look_up: state.look_up,
      precheck: state.precheck,
      serve: () => run_listener(address),
    )
  }
}

fn run_listener(address: net.Address) {
  has_listened = listener.serve(
    address.host,
    address.port,
    talk.options,
    port => Console.line("listening on {address.line_with_port(port)}"),
    connection => talk.handle_connection(edit connection),
    talk.send_goodbye,
    background: handout.track_ready_chunks,
  )
  if not has_listened { tasks.quit(1) }
}
