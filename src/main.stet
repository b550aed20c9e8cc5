// chalk-rates [DAY]
//
// Runs the game on the terminal until the player quits.
import cli
import io
import screen_io { ScreenIo }
import terminal
import extra/term_ui as ui
import ./app { App }
import ./view

// Chalk Rates in the Square, a market game for three money changers.
data Options {
  day: u32?,  // the number of the market day to deal, in place of a random one
}

Options is cli.Cli { day as "DAY" }

// A random day has a short number, so that it's easy to note down and play again.
const random_days = 100_000

// How long the program has to finish after a signal such as SIGTERM.
const time_to_stop = 5s

const single_keys = ui.Options { uses_mouse: false, uses_alt: false }

// Takes over the terminal, runs the view until it ends, and then puts the terminal back.
fn run_on_screen(edit app: App) -> ui.Ending {
  (ending, received) = terminal.full_screen(time_to_stop, screen => with ScreenIo = screen.io() {
    ui.run(edit app, single_keys, (edit draft, edit provider) => with ui.View = edit provider {
      view.show(edit draft)
    })
  })

  // If a signal stopped the program, it exits by that signal once main has returned.
  if received is some(signal) { Signals.exit_with_signal(signal) }
  ending
}

fn main() -> u8 {
  options = cli.read<Options>("chalk-rates") catch e { return cli.report(e) }
  var app = App(options.day else u32(Random.below(random_days)))
  ending = run_on_screen(edit app) catch e {
    return io.report(1, "chalk-rates: can't use the terminal: {e}")
  }

  match ending {
    :quit => 0
    :interrupted => 130  // as a shell reports Ctrl-C
  }
}
