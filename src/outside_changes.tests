// A game leaves its file alone once somebody else has changed it.
import sim
import server/scenarios { read_file, write_file }
import ./testing/machine { file, file_with_visit, on_machine, saved_text }
import ./testing/running { RunningGame, expect_monday_solved, start }
import ./testing/screens { has_all }
import ./testing/typing { amina, and_baraka_1500, play, right }

with scenarios

fn expect_quit_to_find_change(game: RunningGame) {
  game.quit(save_fails: true)
  expect has_all(game.process.terminal_output(), [
    "wasn't saved",
    "file was changed outside the game",
  ])
}

// What may happen while a game runs. All but a key are done to the file from outside.
type Step = key | replace_byte(at: u8, byte: u8) | cut_at(u8) | append(u8) | restore(u8) | delete

// Twelve keys can't move a visit out of the day.
type Steps = List<Step> where it.size <= 12

test "a game leaves alone what a second one saved once the lock file was deleted" {
  on_machine(() => {
    var first = start()
    first.type_keys("\r1")
    scenarios.remove_file("{file}.lock")
    var second = start()
    second.type_keys("c{amina}{and_baraka_1500}{play}")
    second.quit()

    saved = saved_text()
    expect has_all(first.press(right), ["Visit 1: Amina at 09:00", "Not saved"])
    expect read_file(file) == saved
    expect_quit_to_find_change(first)
    expect read_file(file) == saved
    expect_monday_solved()
  })
}

test "an edited file is left alone until its old contents come back" {
  on_machine(() => {
    var game = start()
    game.type_keys("\r1")
    saved = saved_text()
    edited = saved.replace("plan 1@08:30", "plan 1@11:30")
    write_file(file, edited)
    expect game.press(right).contains("Not saved") and read_file(file) == edited

    write_file(file, saved)
    expect not game.press(right).contains("Not saved")
    expect read_file(file) == saved.replace("plan 1@08:30", "plan 1@09:30")

    write_file(file, edited)
    game.quit()
    expect read_file(file) == edited
  })
}

test "whatever is done to the file, a game replaces only what it last wrote" (steps: Steps) {
  set_time_limit(120s)
  on_machine(() => {
    var game = start()
    game.type_keys("\r1")
    var slot = 1, written: List<List<u8>> = [file_with_visit(slot)]
    var expected: List<u8>? = written[0]
    for step in steps + [Step.key] {
      var contents = copy written[written.size - 1]
      match step {
        :replace_byte(at, byte) => contents[Int(at) % contents.size] = byte
        :cut_at(size) => contents.truncate(size)
        :append(byte) => contents.push(byte)
        :restore(back) => contents = written[written.size - 1 - Int(back) % written.size]
        :delete => {
          if expected is not none { scenarios.remove_file(file) }
          expected = none
          continue
        }
        :key => {
          slot += 1
          can_save = expected is none or expected == contents
          if can_save {
            expected = file_with_visit(slot)
            written.push(file_with_visit(slot))
          }

          expect game.press(right).contains("Not saved") == not can_save
          expect scenarios.read_file_bytes(file) == expected
          continue
        }
      }

      write_file(file, contents)
      expected = contents
    }

    if written.last() == file_with_visit(slot) {
      game.quit()
    } else {
      expect_quit_to_find_change(game)
    }

    expect scenarios.read_file_bytes(file) == expected
  })
}

test "a save that fails after it reached the file doesn't stop the next one" {
  on_machine(() => {
    var game = start()
    game.type_keys("\r1")

    // The first sync is of the new contents, and the second is of their name.
    scenarios.main_host().edit_disk((edit disk) => disk.syncs_before_failure = 1)
    expect game.press(right).contains("Not saved") and saved_text().contains("plan 1@09:00")
    expect game.press(right).contains("Not saved") and saved_text().contains("plan 1@09:00")
    scenarios.main_host().edit_disk((edit disk) => disk.syncs_before_failure = none)
    expect not game.press(right).contains("Not saved") and saved_text().contains("plan 1@10:00")
    game.quit()
  })
}

test "a backup that's restored during a save is never replaced by a later one" {
  on_machine(() => {
    var game = start()
    game.type_keys("\r1")
    operation = each(1..=30)
    (_, restore) = sim.pause_at_file_operation(
      operation,
      1m,
      () => game.type_keys(right),
      _ => write_file(file, file_with_visit(9)),
    )

    if operation == 30 { expect restore is none }  // So no operation was left out.

    // It's lost only if it comes between the save's last look at the file and its rename.
    is_kept = scenarios.read_file_bytes(file) == file_with_visit(9)
    if operation <= 10 { expect is_kept }
    expect game.press(right).contains("Not saved") == is_kept
    expect scenarios.read_file_bytes(file) == file_with_visit(if is_kept { 9 } else { 3 })
  })
}
