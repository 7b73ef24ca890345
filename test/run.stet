// Types into the built program, and checks what it draws.
import ./played

fn main() {
  var game = played.start()
  game.wait_for("A kiosk holds cash")

  // Solve the first day, and watch it play out in real time.
  right = "\x1b[C"
  game.type_in("\r1{right.repeat(3)}2{right.repeat(7)}\r")
  game.wait_for("The runner collects 8")
  game.wait_for("★★★ You served all 12 customers")

  // The real lock outlasts the saves so far.
  var second = played.start()
  second.wait_for("another game is using it")

  // Sunday is the largest puzzle.
  game.type_in("nnnnnn")
  game.wait_for("Day 7: Sunday")
  game.quit()

  var resumed = played.start()
  resumed.wait_for("Day 7: Sunday")
  resumed.type_in("w")
  resumed.wait_for("★★★ Best 12  unaided")
  resumed.quit()
}
