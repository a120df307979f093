// portal FEED [--speed N]
//
// Replays a captive portal's session feed on a full-screen console, until the operator quits.
import cli
import io
import screen_io { ScreenIo }
import system
import terminal
import zone
import extra/term_ui as ui
import ./app { App }
import ./feed { Feed, FeedFile }
import ./replay { Replay, Speed }
import ./view

// Shows the guest Wi-Fi sessions in FEED, and follows it as it grows.
data Options {
  feed: cli.File,
  speed: Speed?,  // play it from the start, N times as fast as it happened
}

Options is cli.Cli { feed as "FEED", speed as "--speed N" }

// How long the program has to finish after a signal such as SIGTERM.
const time_to_stop = 5s

// Takes over the terminal, runs the view until it ends, and then puts the terminal back.
fn run_on_screen(edit app: App) -> ui.Ending {
  (ending, received) = terminal.full_screen(time_to_stop, screen => with ScreenIo = screen.io() {
    // `ui.run` would copy every session's history twice for each key.
    ui.run_without_undo((edit provider) => with ui.View = edit provider { view.show(edit app) })
  })

  // If a signal stopped the program, it exits by that signal once main has returned.
  if received is some(signal) { Signals.exit_with_signal(signal) }
  ending
}

fn main() -> u8 {
  options = cli.read<Options>("portal") catch e { return cli.report(e) }
  local = zone.local(system.time_zone()) catch e { return io.report(2, "portal: {e}") }
  file = FeedFile.open(options.feed.path()) catch e {
    return io.report(1, "portal: can't read the feed: {e}")
  }

  var app = App.new(Replay.new(options.speed), local)
  with Feed = take file {
    app.read_feed(0s)
    ending = run_on_screen(edit app) catch e {
      return io.report(1, "portal: can't use the terminal: {e}")
    }

    match ending {
      :quit => 0
      :interrupted => 130  // as a shell reports Ctrl-C
    }
  }
}
