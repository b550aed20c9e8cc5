// The page of rules.
import extra/term_ui as ui
import ./app { App }
import ./asks { asks_per_day }
import ./phrases { bold }
import ./squares { tip }

const rules: List<(Text, Text)> = [
  (
    "The aim",
    "Have the richest till when the market closes. "
      + "Each coin is worth a fixed number of marks.",
  ),
  (
    "Slates",
    "[4]Ant→[3]Bee pays 3 Bee for every 4 Ant, rounded down. Beside it is how many Bee that "
      + "till has. A stall takes the whole purse, but never pays more than it has. "
      + "A rate over 100% pays out more worth than it takes in.",
  ),
  ("Your turn", "Change one or two tiles of your slate, walk a purse, or pass."),
  (
    "Travelers",
    "One trades after each turn, by the route of up to three trades that pays most. "
      + "Each tips {tip} extra coins, shared among those trades, "
      + "but moves on rather than lose over a quarter of the purse.",
  ),
  (
    "Walks",
    "Take a purse from your till through up to four trades at your rivals' stalls. "
      + "If you end in another coin, you tip {tip} coins too. "
      + "A loop, which ends in the coin it began with, pays no tip.",
  ),
  (
    "The catch",
    "Generous rates win tips. But they stay on your slate, "
      + "where a rival can join them into a loop and empty your till.",
  ),
  (
    "Lookout",
    "As you plan a move, it warns of each rival's best loop after this turn: what it makes them, "
      + "and what it does to your till. Press l to ask for your own best loop. "
      + "You have {asks_per_day} asks a day, and asking again in a turn is free. "
      + "At closing, l opens a tally of where each gain came from.",
  ),
]

pub fn show(edit app: App) {
  draw()
  handle_keys(edit app)
}

fn draw() {
  ui.panel("The rules", height: :fill, padding: (1, 0), () => {
    for (topic, rule) in rules {
      ui.row(() => {
        ui.styled_text(bold(topic), width: :fixed(11))
        ui.text(rule, width: :fill)
      })
    }
  })
}

fn handle_keys(edit app: App) {
  if ui.is_pressed(:escape, help: "back") { app.is_reading_rules = false }
}
