// The screen that splits each changer's gain for the day.
import extra/term_ui as ui
import ./app { App }
import ./closing_view { richest_first }
import ./phrases { Phrase, bold, faint, gain, line, plain }
import ./squares { Changer }
import ./tallies { Source, tally_for }

const column_width = 9

// A heading takes three rows, so that all seven columns fit.
table heading(source: Source) -> [Str; 3] {
  :travelers          => ["", "", "Travelers"]
  :own_loops          => ["", "Own", "loops"]
  :other_walks        => ["", "Other", "walks"]
  :rivals_loops       => ["", "Rivals'", "loops"]
  :rivals_other_walks => ["Rivals'", "other", "walks"]
}

pub fn show(edit app: App) {
  draw(app)
  handle_keys(edit app)
}

fn draw(app: App) {
  ui.panel("The lookout's tally: today's gains in marks", height: :fill, padding: (2, 1), () => {
    headings = Source.all.map(source => heading(source)) + [["", "", "Total"], ["", "", "Asks"]]
    for at in 0..3 { row("", headings.map(words => faint(words[at]))) }
    for changer in richest_first(app.game.square) { row(changer.title, figures(app, changer)) }
    ui.label("")
    ui.text("A tip counts with the visit or walk that paid it.")
    ui.text("A loop that loses is still a loop.")
  })
}

fn figures(app: App, changer: Changer) -> List<Phrase> {
  tally = tally_for(changer, app.game)
  asks_used = match app.player(changer) {
    :person => plain("{app.asks.used_by(changer)}")
    :computer(_) => plain("")
  }

  Source.all.map(source => gain(tally.marks_from(source))) + [gain(tally.total()), asks_used]
}

fn row(name: Str, cells: [Phrase]) {
  ui.row(() => {
    line(bold(name.pad_end(6)))
    for cell in cells {
      ui.styled_text(cell, wraps: false, align: :right, width: :fixed(column_width))
    }
  })
}

fn handle_keys(edit app: App) {
  if ui.is_pressed(:escape, help: "back") { app.screen = :reckoning }
}
