// portal FEED [--speed N] [--actions FILE] [--operator NAME]
//
// Replays a captive portal's session feed on a full-screen console, until the operator quits.
import cli
import error
import io
import screen_io { ScreenIo }
import system
import terminal
import zone
import extra/term_ui as ui
import ./action { Action, Operator }
import ./action_file { ActionFile }
import ./app { App, Saving }
import ./feed { Feed, FeedFile }
import ./pace { Speed }
import ./replay { Replay }
import ./view

// Shows the guest Wi-Fi sessions in FEED, and follows it as it grows.
data Options {
  feed: cli.File,
  speed: Speed?,        // play it from the start, N times as fast as it happened
  actions: cli.File?,   // save the operator's actions in FILE, and take again those that it has
  operator: Operator?,  // who is at the desk
}
  where operator is none or actions is not none, "--operator needs --actions",
    actions is none or operator is not none or speed is not none, "--actions needs --operator"

Options is cli.Cli {
  feed as "FEED", speed as "--speed N", actions as "--actions FILE", operator as "--operator NAME"
}

// How long the program has to finish after a signal such as SIGTERM.
const time_to_stop = 5s

// Takes over the terminal, runs the view until it ends, and then puts the terminal back.
fn run_on_screen(edit app: App) -> ui.Ending {
  (ending, received) = terminal.full_screen(time_to_stop, screen => with ScreenIo = screen.io() {
    // `ui.run` would copy every session's history twice for each key.
    ui.run_without_undo((edit provider) => with ui.View = edit provider { view.show(edit app) })
  })

  // If a signal stopped the program, it exits by that signal once main has returned.
  if received is some(signal) { Signals.exit_with_signal(signal) }
  ending
}

// Also returns the actions that were saved before.
fn open_actions(options: Options) -> (Saving, List<Action>) {
  file = options.actions else return (:off, [])
  path = file.path()
  if io.is_same_file(path, options.feed.path()) { fail error.other("{file} is the feed itself") }
  if options.speed is not none { return (:read_only, action_file.read(path)) }

  operator = options.operator else panic("--actions needs --operator")
  (opened, saved) = ActionFile.open(path) catch io.Error { reason: :busy, .. } {
    fail error.other("{file} is in use by another console")
  }

  (:on(opened, operator), saved)
}

pub fn main() -> u8 {
  options = cli.read<Options>("portal") catch e { return cli.report(e) }
  local = zone.local(system.time_zone()) catch e { return io.report(2, "portal: {e}") }
  file = FeedFile.open(options.feed.path()) catch e {
    return io.report(1, "portal: can't read the feed: {e}")
  }

  (saving, saved) = open_actions(options) catch e {
    return io.report(1, "portal: can't use the actions file: {e}")
  }

  var app = App.new(Replay.new(options.speed, saved), local, saving)
  with Feed = take file {
    app.read_feed(0s)
    ending = run_on_screen(edit app) catch e {
      return io.report(1, "portal: can't use the terminal: {e}")
    }

    match ending {
      :quit => 0
      :interrupted => 130  // as a shell reports Ctrl-C
    }
  }
}
