// Plays a whole market day in the built program, PROGRAM, on a terminal of its own.
import exec
import net
import settings
import tasks
import extra/tui

// Plays the program's output on `screen`, which is a terminal emulator, until that shows `text`.
fn wait_for(terminal: net.Conn, edit screen: tui.Pane, text: Str) {
  while not screen.frame(0).text().contains(text) {
    output = tasks.limit_waits(10s, () => terminal.next()) catch _ { none }
    _ = screen.push(output else panic("it didn't show {text}, but {screen.frame(0).text()}"))
  }
}

fn main() {
  program = settings.program("PROGRAM") else panic("PROGRAM isn't set")
  options = exec.Start {
    input: :terminal,
    output: :terminal,
    rows: 24,
    columns: 80,
    input_permit: exec.any_input(),
  }

  :started(child) = exec.start("{program} 7", options) else panic("it didn't start")
  terminal = Exec.stream(child, :input) else panic("it has no terminal")
  var screen = tui.Pane.new(80, 24, 0)
  wait_for(terminal, edit screen, "Market day 7.")
  terminal.add("h".bytes)
  terminal.add("l".bytes)
  wait_for(terminal, edit screen, "The lookout sees no profitable loop.")
  terminal.add("c+=+-".bytes)
  wait_for(terminal, edit screen, "[7]Ant→[3]Elk")
  terminal.add("85".bytes)
  wait_for(terminal, edit screen, "Otto's loop +21, -40 to Mira.")
  for round in 1..=8 {
    wait_for(terminal, edit screen, "Round {round} of 8")

    // The rivals take their own time in the first round, and are hurried after that.
    terminal.add(if round == 1 { "\r" } else { "p  " })
  }

  wait_for(terminal, edit screen, "The closing bell rings")
  terminal.add("\r".bytes)
  wait_for(terminal, edit screen, "wins the day")
  wait_for(terminal, edit screen, "could have set out with")
  terminal.add("l".bytes)
  wait_for(terminal, edit screen, "The lookout's tally")
  terminal.add("q".bytes)

  // Read to the end, since it can't end while the terminal's buffer is full.
  while tasks.limit_waits(10s, () => terminal.next()) is not none {}
  if not exec.wait_for_end(child) is :exited(0) { panic("it didn't end cleanly") }
}
