// A file that goes missing is written again, or else the player is told why not.
import io
import server/scenarios { read_file, write_file }
import ./testing/machine { change_disk, file, file_open_on, file_with_visit, on_machine }
import ./testing/running { Exit, expect_monday_solved, start }
import ./testing/screens { has_all }
import ./testing/typing { amina, and_baraka_1500, play, right }

with scenarios

table Loss             | can_be_mended: Bool {
  file_deleted         | true
  folders_deleted      | true
  deleted_on_full_disk | false
  file_now_a_folder    | false
  folder_now_a_file    | false
}

fn lose_file(loss: Loss) {
  scenarios.remove_file(file)
  match loss {
    :file_deleted => {}
    :folders_deleted => change_disk(() => io.remove_tree("/home/ann/.local"))
    :deleted_on_full_disk => scenarios.set_disk_fault(:full)
    :file_now_a_folder => change_disk(() => io.make_folders(file))
    :folder_now_a_file => {
      change_disk(() => io.remove_tree("/home/ann/.local"))
      write_file("/home/ann/.local", "")
    }
  }
}

test "a file that was deleted is written again on quitting" {
  on_machine(() => {
    var game = start()
    game.type_keys("\r{amina}{and_baraka_1500}{play}")
    scenarios.remove_file(file)
    game.quit(each(:q, :sigterm))
    expect_monday_solved()
  })
}

test "if the folder of a --save file was deleted, q says so" {
  on_machine(settings: [], () => {
    change_disk(() => io.make_folders("games"))
    var game = start("--save games/mine")
    game.type_keys("\r{amina}{and_baraka_1500}{play}")
    change_disk(() => io.remove_tree("games"))
    game.quit(save_fails: true)
    expect has_all(game.screen(), ["wasn't saved", "games/mine", "no such file"])
  })
}

test "however the file is lost, every way of quitting leaves all of it or says why not" {
  set_time_limit(120s)
  on_machine(() => {
    (loss, exit) = (each(Loss.all), each(Exit.all))
    saved = file_open_on(1) + "\nday 1\nhints 1\n\nday 90\nhints 2\n"
    write_file(file, saved)
    var game = start()
    lose_file(loss)
    game.quit(exit, save_fails: not loss.can_be_mended)
    if loss.can_be_mended {
      expect game.parting_lines().is_empty() and read_file(file) == saved
    } else {
      expect game.parting_lines() is [line] and has_all(line, ["wasn't saved", file])
    }
  })
}

test "however the file is lost, a change writes it again or says that it couldn't" {
  on_machine(() => {
    var game = start()
    game.type_keys("\r1")
    loss = each(Loss.all)
    lose_file(loss)
    expect game.press(right).contains("Not saved") == not loss.can_be_mended
    if loss.can_be_mended { expect scenarios.read_file_bytes(file) == file_with_visit(2) }
  })
}
