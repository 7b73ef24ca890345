// The page that explains the game.
import extra/term_ui as ui
import extra/tui { Key, Run, Style }
import ./app { App }
import ./styles
import ./widgets

const rules = """
    A kiosk holds cash and mobile credit, and every customer turns some of one into the other. A kiosk that runs out of either has to turn people away.

    You arrange the runner's visits. At each one, the runner evens out the kiosk's cash and credit, as far as the bag allows, and the bag starts empty. Come too early, and there's nothing to collect. Come too late, and the customers have gone.

    A visit takes half an hour, and so does each walk along the road from the market to the bus stop to the farm. Serve as many customers as the target.
    """

// Each row of the example has its label, its part of the timeline, and a remark.
const example: List<(Text, Text, Style, Text)> = [
  ("", "      @-7   ", styles.runner, "The runner collects 7, before the customer."),
  (" 1 Amina market", " +3 +4 +2 -3", styles.served, "+ is a deposit, and - is a withdrawal."),
  ("   her cash", " 15  × 10  7", styles.cash, "At ×, she has too little credit left."),
]

const closing_keys: List<Key> = [:enter, :char(' '), :char('?')]

pub fn show(edit app: App) {
  ui.column(padding: (1, 1), () => ui.text(rules))
  for (label, cells, style, remark) in example {
    ui.styled_text([
      Run { text: label.pad_end(17), style: styles.strong },
      Run { text: cells, style },
      Run { text: "    {remark}", style: styles.muted },
    ])
  }

  ui.column(padding: (1, 1), () => {
    ui.text(
      "The timeline shows the day as it last went. Change your plan, and play the day again as often as you like."
    )
  })

  ui.label(" Press b to bring back your best order, and w to see your week.")
  ui.label(" Press r to start the day afresh. You keep your best order and your stars.")
  ui.spacer()
  widgets.key_row([("Enter", "go to the puzzle"), ("q", "quit")])

  for key in closing_keys {
    if ui.is_pressed(key) { app.close_help() }
  }

  if widgets.is_escape_pressed() { app.close_help() }
}
