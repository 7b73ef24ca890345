// Reads things off a screen's text. It uses none of the code that draws them.
pub const help_text = "A kiosk holds cash"

pub fn has_all(screen: Str, texts: [Str]) -> Bool { texts.all(text => screen.contains(text)) }

// All of a day's screen but the title bar, which has the best score.
pub fn below_title(screen: Str) -> Text { screen.lines()[1..].join("\n") }

// Returns the rows of a week, with single spaces between their words.
pub fn week_rows(screen: Str) -> List<Text> {
  screen.lines().filter(line => line.contains("Target")).map(line => line.words().list().join(" "))
}

pub fn selected_row(screen: Str) -> Text {
  [row] = week_rows(screen).filter(line => line.starts_with(">")) else panic("not one selection")
  row
}

// Returns the cash, the bar and the credit that are under a kiosk's name.
pub fn gauge_under(screen: Str, name: Str) -> Text {
  lines = screen.lines()
  row = lines.find_where(line => line.words().get(1) == name) else panic("there's no such kiosk")
  lines[row + 1].words().list()[..3].join(" ")
}
