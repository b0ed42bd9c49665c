// salon FOLDER [--print [--date DATE]]
//
// Keeps a salon's appointment book in FOLDER, and shows it on the terminal.
import cli
import error
import io
import screen_io { ScreenIo }
import system
import terminal
import time { Date }
import zone { Zone }
import extra/term_ui as ui
import ./clock { Now }
import ./desk { Desk }
import ./refusal { Refused }
import ./salon { Salon, can_serve_all }
import ./service
import ./sheets
import ./storage
import ./view { App }

// Books a salon's appointments, and fills the waits while color develops.
data Options {
  folder: cli.File,  // where the book is kept
  print: Bool,       // print each stylist's day, and exit
  date: Date?,       // the day to print, if it isn't today
} where print or date is none, "--date needs --print"

Options is cli.Cli { folder as "FOLDER" }

// No screen can write the book except by Desk.commit, which holds it to the rules.
claim never uses storage.save except [Desk.commit]

claim never uses files except [
  files.read,
  io.make_folders,
  io.lock,
  storage.save,
  storage.save_sheets,
]

// How long the program has to finish after a signal such as SIGTERM.
const time_to_stop = 5s

fn read_clock(local: Zone) -> Now {
  wall = local.to_local(Clock.now())
  Now { date: wall.date, minute: wall.time.hour * 60 + wall.time.minute }
}

fn load(folder: Path, now: Now) -> Salon? {
  claim if succeeds and result is some(loaded) { can_serve_all(loaded, now) }

  storage.load(folder, now) catch e {
    match e {
      Refused(refused) =>
        fail error.other("can't use the book: {system.unquoted_line(refused.message)}")
      else => fail error.other("can't read the book: {e}")
    }
  }
}

fn print_day(folder: Path, date: Date, now: Now) {
  salon = load(folder, now) else fail error.other("there's no book in that folder")
  io.write_stdout(sheets.for_printer(sheets.for_day(salon, date)))
}

fn run_on_screen(folder: Path, local: Zone) -> ui.Ending {
  // Each copy would save over the other's bookings, so only one may have the book open.
  io.make_folders(folder)
  _lock = io.lock("{folder}/", 0s) catch io.Error { reason: :busy, .. } {
    fail error.other("the book is already open in another terminal")
  }

  now = read_clock(local)
  salon =
    load(folder, now) else Salon(chairs: 3, basins: 1, stylists: [], menu: service.first_menu())
  var app = App { desk: Desk(folder, salon, now) }
  options = ui.Options { uses_alt: false, uses_mouse: false }
  (ending, received) = terminal.full_screen(time_to_stop, screen => with ScreenIo = screen.io() {
    ui.run(edit app, options, (edit draft, edit provider) => with ui.View = edit provider {
      view.show(edit draft, read_clock(local))
    })
  }) catch e {
    fail error.other("can't use the terminal: {e}")
  }

  // If a signal stopped the program, it exits by that signal once main has returned.
  if received is some(signal) { Signals.exit_with_signal(signal) }
  ending
}

fn main() -> u8 {
  options = cli.read<Options>("salon") catch e { return cli.report(e) }
  (folder, local) = (options.folder.path(), zone.local(system.time_zone()))
  if options.print {
    now = read_clock(local)
    print_day(folder, options.date else now.date, now)
    return 0
  }

  match run_on_screen(folder, local) {
    :quit => 0
    :interrupted => 130  // as a shell reports Ctrl-C
  }
}
