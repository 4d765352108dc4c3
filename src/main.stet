// outburst FOLDER [--once]
import cli
import error
import io
import sockets
import system
import ./folders { Folders }
import ./roster { BadList, Roster }
import ./worker

// Screens the brightness estimates that arrive in FOLDER/inbox, asks observers to confirm
// surprises, and archives every report. Requests and announcements appear in FOLDER/outbox.
data Options {
  folder: cli.File,  // the folder that has stars.csv and observers.csv
  once: Bool,        // handle what's waiting, and then exit
}

Options is cli.Cli { folder as "FOLDER" }

const time_to_stop = 30s

fn read_roster(layout: Folders) -> Roster {
  stars = roster.parse_stars(io.read_text(layout.stars())) catch BadList(e) {
    fail BadList { message: "stars.csv: {e.message}" }
  }

  observers = roster.parse_observers(io.read_text(layout.observers())) catch BadList(e) {
    fail BadList { message: "observers.csv: {e.message}" }
  }

  Roster.new(stars, observers)
}

fn serve(layout: Folders, roster: Roster, once: Bool) {
  _lock = io.lock("{layout.top}/", 0s) catch io.Error { reason: :busy, .. } {
    fail error.other("another worker is using this folder")
  }

  worker.run(layout, roster, once) catch io.Error { reason: :canceled, .. } {}
}

fn main() -> u8 {
  options = cli.read<Options>("outburst") catch e { return cli.report(e) }
  layout = Folders { top: options.folder.path() }
  roster = read_roster(layout) catch e {
    return match e {
      BadList(bad) => io.report(2, "outburst: {system.unquoted_line(bad.message)}")
      io.Error(reason) => io.report(2, "outburst: {reason}")
    }
  }

  (exit_code, received) = sockets.until_signal([:int, :term, :hup], time_to_stop, () => {
    serve(layout, roster, options.once) catch e { return io.report(1, "outburst: {e}") }
    0
  })

  if received is some(signal) { Signals.exit_with_signal(signal) }
  exit_code
}
