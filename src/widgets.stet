// Pieces that several screens use.
import extra/term_ui as ui
import extra/tui { Run }
import ./styles

// A row that lists keys, each with what it does.
pub fn key_row(keys: [(Str, Str)]) {
  ui.styled_text(
    keys.flat_map(((key, action)) => [
      Run { text: " {key}", style: styles.strong },
      Run { text: " {action} ", style: styles.muted },
    ]),
    wraps: false,
  )
}
