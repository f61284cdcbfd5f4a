// breath --samples HOST:PORT --listen HOST:PORT --data FOLDER
//
// Collects a tower's wind and gas samples over UDP, and answers researchers over TCP.
import cli
import net
import settings
import system
import tasks
import server/config
import server/listener
import server/saved_state
import ./closing
import ./intake
import ./saving
import ./signing { Trust }
import ./site { Site }
import ./state { database }
import ./talk
import ./unsaved { Unsaved, Waiting }

// Measures how much carbon a forest takes in each half hour.
data Options is cli.Cli {
  samples: net.Address,  // where the instruments send, over UDP
  listen: net.Address,   // where researchers connect, over TCP
  data: cli.File,        // the folder to save in
  site: Site,
}

fn collect(options: Options, trust: Trust) {
  with Waiting = Unsaved() {
    intake.read_during(options.samples, trust, options.site.heights(), () => {
      tasks.cancel_when(() => serve(options), () => save_and_close(options.site))
    })

    saving.save_the_rest()
  }
}

// This isn't the listener's background work, which ends the process if it's short of memory.
fn save_and_close(site: Site) { _ = tasks.all(() => saving.run(), () => closing.run(site)) }

fn serve(options: Options) {
  has_listened = listener.serve(
    options.listen.host,
    options.listen.port,
    talk.options,
    port => Console.line("listening on {options.listen.line_with_port(port)}"),
    connection => talk.handle_connection(edit connection, options.site),
    talk.send_goodbye,
  )
  if not has_listened { tasks.quit(1) }
}

// The exit code is 2 for a bad option, 3 if the data is in use, 4 if it's damaged, and 1 for any
// other failure.
fn main() {
  system.private_file_modes()  // so that this machine's other users can't read what it saves
  options = cli.read<Options>("breath")
  trust = signing.trust_for(options.samples.host, settings.secret("TOWER_KEY"))
    else fail config.exit_error(2, "set TOWER_KEY, unless --samples is a loopback address")
  with saved_state.Store = database.open_in(options.data.path()) {
    database.upkeep().run(() => collect(options, trust))
  }
}
