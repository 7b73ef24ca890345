// Esc, and Alt with a key, which a terminal sends as Esc and that key together.
import server/scenarios { read_file }
import ./main { last_screen }
import ./testing/machine { file, on_machine, saved_text }
import ./testing/player { Player }
import ./testing/running { start }
import ./testing/screens { has_all }
import ./testing/typing {
  amina, and_baraka_1500, backspace, ctrl_c, delete, down, escape, left, play, right, shift_tab,
}

test "Esc counts, and a key that arrives with it is dropped" with main {
  run_as_written()
  Stdin.after(1s, "\r\r")
  Stdin.after(2s, "{escape}2")
  Stdin.after(3s, "q")
  expect main.main() == 0 and last_screen().contains("Press a kiosk's number")
}

table Press | sent: Str {
  escape    | escape
  enter     | "\r"
  space     | " "
  digit     | "1"
  letter    | "h"
  help      | "?"
  tab       | "\t"
  shift_tab | shift_tab
  backspace | backspace
  delete    | delete
  left      | left
  right     | right
}

test "any two keys that arrive together do what they would one at a time, except after Esc"
    with main {
  run_as_written()
  set_time_limit(120s)
  (first, second) = (each(Press.all), each(Press.all))
  var player = Player.on_day(1)
  _ = player.press("1\r")
  var expected = player.press(first.sent)
  if first is not :escape or second is :escape { expected = player.press(second.sent) }

  // The first Enter closes the help. Ctrl-C comes before a playback's first step, since no time has
  // passed for `player`.
  Stdin.after(1s, "\r1\r{first.sent}{second.sent}")
  Stdin.after(1100ms, ctrl_c)
  expect main.main() == 130 and last_screen() == expected
}

test "Ctrl-C isn't a success, and counts even together with an Esc" with main {
  run_as_written()
  (opening, before) = (each("", "\r", "\r\r", "\rw"), each("", escape))
  Stdin.after(1s, "{opening}{before}{ctrl_c}")
  expect main.main() == 130
}

test "Alt with a key changes neither the plan nor the hints" with scenarios {
  on_machine(() => {
    var game = start()
    plan = game.press("\r{amina}{play}{and_baraka_1500}")
    saved = saved_text()
    for key in "bhrcxnq1\r\x7f".chars {
      expect game.press("{escape}{key}") == plan and read_file(file) == saved
    }

    expect game.process.exit_code() is none and game.press(play).contains("★★★ Best 12 unaided")
    game.quit()
  })
}

test "Alt-b acts as Esc, but b counts 0.2 s after Esc" with scenarios {
  on_machine(() => {
    var game = start()
    expect game.press("\r{amina}{and_baraka_1500}{play}x\r").contains("So far")
    plan = game.press("{escape}b")
    expect has_all(plan, ["Runner 1 of 2", "Visit 1: Amina at 10:00"])
    for key in ["w", "?"] {
      expect game.press(key) != plan and game.press("{escape}b") == plan
    }

    game.type_keys("w{escape}", wait: 200ms)
    expect has_all(game.press("b"), ["Runner 2 of 2", "Visit 2: Baraka at 15:00"])
    expect game.press("xx").contains("Runner 0 of 2")
    game.quit()
  })
}

test "on every screen, Alt with any character, Enter, Tab or Backspace does just what Esc does"
    with scenarios {
  set_time_limit(120s)
  on_machine(() => {
    var game = start()

    // The plan isn't the best order, so that b would change it.
    game.type_keys("\r{amina}{play}2", wait: 200ms)
    opening = each("", "\r", "\r\r", "w{down}", "?")
    game.type_keys(opening, wait: 200ms)
    expected = game.press(escape, wait: 200ms)
    saved = saved_text()

    var keys: List<Text> = ["\r", "\t", backspace, "\x08", "é", "{escape}b"]
    for byte in u8(' ')..=u8('~') { keys.push("{Char(byte)}") }
    for key in keys {
      game.type_keys(opening, wait: 200ms)
      expect (key, game.press(escape + key, wait: 200ms)) == (key, expected)
      expect read_file(file) == saved
    }

    game.quit()
  })
}

test "Alt with an arrow or Delete acts as Esc, in either form that a terminal sends"
    with scenarios {
  on_machine(() => {
    (alt_right, alt_delete, alt_left) = each(
      (escape + right, escape + delete, escape + left),
      ("\x1b[1;3C", "\x1b[3;3~", "\x1b[1;3D"),
    )
    var game = start()
    plan = game.press("\r{amina}")
    saved = saved_text()
    for key in [alt_right, alt_delete] { expect game.press(key) == plan and saved_text() == saved }

    expect game.press("\r").contains("So far")
    expect has_all(game.press(alt_left), ["Last run:", "Runner 1 of 2", "Visit 1: Amina at 10:00"])
    game.quit()
  })
}
