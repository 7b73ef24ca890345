// The game's colors. Whatever one of them means is also shown by a mark, for plain terminals.
import extra/tui { Style }
import ./day { Outcome }

pub const strong = Style { bold: true }
pub const muted = Style { dim: true }
pub const cash = Style { color: :yellow }
pub const credit = Style { color: :numbered(33) }  // Plain blue is hard to read on black.
pub const served = Style { color: :green }
pub const turned_away = Style { color: :red, bold: true }
pub const runner = Style { color: :cyan, bold: true }
pub const award = Style { color: :yellow, bold: true }
pub const hint = Style { color: :magenta, bold: true }
pub const selected = Style { ..runner, reverse: true }

pub table of_outcome(outcome: Outcome) -> Style {
  :served(_)      => served
  :turned_away(_) => turned_away
  :visited(_)     => runner
}
