// Which files a game can start with, and that it keeps other games out.
import sim
import server/scenarios { read_file, write_file }
import ./testing/machine { change_disk, file, file_open_on, file_with_visit, on_machine }
import ./testing/running { launch, start }
import ./testing/screens { has_all, help_text }
import ./testing/typing { right }

with scenarios

// The game exits with 1, after one line that has these words.
fn expect_refusal(arguments: Str, words: [Str]) {
  game = launch(arguments).process
  expect game.wait_for_exit(1s) == 1
  said = game.terminal_output()
  expect said.lines().size == 1 and has_all(said, words)
}

test "a file that can't be used is named, and left as it was" {
  on_machine(settings: ["HOME=/here/notes.txt"], () => {
    contents: List<u8> = each(copy "buy milk".bytes, [], [0xff, 0xfe])
    write_file("notes.txt", contents)
    expect_refusal("--save notes.txt", ["notes.txt", "isn't a progress file"])
    expect_refusal("--save /here", ["/here", "can't read it"])
    expect_refusal("--save nowhere/mine", ["nowhere/mine", "no such file or folder"])
    expect_refusal("", ["cash-runner/progress", "can't make its folder"])
    expect scenarios.read_file_bytes("notes.txt") == contents
      and read_file("notes.txt.lock") is none

    scenarios.set_disk_fault(:full)
    expect_refusal("--save mine", ["mine", "can't make it"])
    expect read_file("mine") is none
  })
}

test "a second game can't use the first one's file, under any name" {
  on_machine(settings: [], () => {
    var first = start("--save mine")
    expect_refusal("--save mine", ["mine", "another game is using it"])
    first.type_keys("\rn1")
    saved = read_file("mine")
    scenarios.main_host().run_function(() => file_details.make_symlink("mine", "link"))
    for name in ["mine", "/here/mine", "link"] {
      expect_refusal("--save {name} --day 3", [name, "another game is using it"])
    }

    for arguments in ["--save yours", "--no-save"] {
      var other = start(arguments)
      expect has_all(other.screen(), [help_text, "Day 1:"])
      other.type_keys("\r2")
      other.quit()
    }

    expect read_file("mine") == saved
    first.quit()
    start("--save link").quit()
  })
}

test "of games that start together, just one gets the file" {
  on_machine(() => {
    games = simulate(only: [], () => {
      started = List.filled_by(3, at => launch("--day {7 * at + 1}"))
      scenarios.wait(1m)
      started
    })

    expect games.count(game => game.process.exit_code() == 1) == 2
    winner =
      games.find_where(game => game.process.exit_code() is none) else panic("none is running")
    expect read_file(file) == file_open_on(7 * winner + 1)
    games[winner].quit()
  })
}

test "what another game saves just before this one takes the lock is what's resumed" {
  on_machine(() => {
    write_file(file, file_with_visit(1))
    operation = each(1..=30)
    (started, was_saved) = sim.pause_at_file_operation(
      operation,
      1m,
      () => start(),
      _ => {
        is_unlocked = read_file("{file}.lock") is none
        if is_unlocked { write_file(file, file_with_visit(4)) }
        is_unlocked
      },
    )

    if operation == 30 { expect was_saved is none }  // So no operation was left out.

    var game = started
    expect not game.press(right).contains("Not saved")
    expect scenarios.read_file_bytes(file) == file_with_visit(if was_saved == true { 5 } else { 2 })
  })
}

test "a link stays a link, and the file that it leads to is the one that's saved and locked" {
  on_machine(() => {
    change_disk(() => io.make_folders("games"))
    write_file("games/mine", file_open_on(1))
    change_disk(() => file_details.make_symlink("games/mine", "link"))
    game = start("--save link")
    game.type_keys("1")
    game.quit()

    target = scenarios.main_host().run_function(() => file_details.link_target("link"))
    expect target == "games/mine"
    expect scenarios.read_file_bytes("games/mine") == file_with_visit(1)
    expect read_file("games/mine.lock") == "" and read_file("link.lock") is none
  })
}
