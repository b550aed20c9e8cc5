// Runs the view with no terminal, for the tests to share.
import random { Rng }
import extra/term_ui as ui
import extra/tui { Event, Frame }
import ./app { App }
import ./deals { deal }
import ./games { Game }
import ./view

pub const up = "\x1b[A"
pub const down = "\x1b[B"
pub const right = "\x1b[C"
pub const left = "\x1b[D"
pub const escape = "\x1b"
pub const backspace = "\x7f"
pub const ctrl_h = "\x08"

// With two or three people. One person passes by `p` alone.
pub const pass = "p\r"

pub data Tester { app: App, session: ui.Session }

// Deals the day, and presses a key on the title screen.
pub fn Tester.new(title_key: Str = "1", day: u32 = 7) -> Tester {
  Tester.playing(Game(deal(day)), title_key, day)
}

// The same for a game of the test's own, where `day` is only the number that's shown.
pub fn Tester.playing(take game: Game, title_key: Str = "1", day: u32 = 7) -> Tester {
  var tester = Tester { app: App { seed: day, game }, session: ui.Session.new((80, 24)) }
  _ = tester.press(title_key)
  tester
}

// Types the keys, and returns the text on the screen.
pub fn Tester.press(edit self, keys: Str) -> Text { @frame_after(keys).text() }

pub fn Tester.frame_after(edit self, keys: Str) -> Frame {
  @session.send_keys(keys, uses_alt: false)
  @session.render((edit provider) => with ui.View = edit provider { view.show(edit @app) })
}

// Any key that the screen listens for, but the one that leaves the game.
pub fn Tester.random_key(self, edit rng: Rng) -> Event {
  events = @session.active_events().filter(event => event is not :key(:char('y'), _))
  events[rng.below(events.size)]
}

// The arrows that set a purse to `count`, from any size up to `most`.
pub fn purse_keys(count: Int, most: Int) -> Text {
  down.repeat(most.ceil_div(5)) + up.repeat(count / 5) + right.repeat(count % 5)
}

// The screen's rows, with no borders or blank rows, and with one space between words.
pub fn rows_of(screen: Str) -> List<Text> {
  var bare = copy screen
  for border in ["│", "─", "╭", "╮", "╰", "╯"] { bare = bare.replace(border, " ") }
  bare.lines().map(row => row.words().list().join(" ")).filter(row => not row.is_empty())
}
