// Saving as a shift ends, as the player sees it. main.tests has starting and quitting, and
// save.tests has the file.
import system { FakeDisk }
import ./player { Player }

with Fs, Disk, FileInfo, FileControl = FakeDisk.new()

test "practice opens no day, and doesn't offer the week" {
  var player = Player.at_work(:monday)
  player.finish_with(108)
  expect player.figure("Best Monday so far") == "$108"
  expect not player.screen().contains("opened") and not player.screen().contains("week")
  expect Fs.files.is_empty() and not player.screen().contains("Not saved")
}

test "two games on one save keep each other's bests" {
  var first = Player.with_bests([108]), second = Player.from_save()
  first.press("\r\r")
  first.finish_with(200)
  second.press("k\r\r")
  second.finish_with(150)
  second.press("wk\r\r")
  expect second.app.shift.day is :tuesday
  second.finish_with(90)
  expect second.figure("Best Tuesday so far") == "$200"

  var third = Player.from_save()
  expect third.standing(:monday).starts_with("$150 ")
    and third.standing(:tuesday).starts_with("$200 ")
  expect third.standing(:wednesday).starts_with("$0 ") and third.standing(:thursday) == "locked"
}

test "if saving fails, play goes on, and the next save includes what was missed" {
  var player = Player.from_save()
  is_disk_full = each(true, false)
  if is_disk_full { Fs.free_bytes = 0 } else { Fs.files["week"] = copy "hello".bytes }
  player.press("\r\r")
  player.finish_with(150)
  expect player.row_with("Not saved").contains("Best Monday so far")
  expect player.screen().contains("Tuesday has opened")

  if is_disk_full {
    Fs.free_bytes = 1_000_000
  } else {
    expect io.read_text("week") == "hello"
    io.remove("week")
  }

  player.press("w\r\r")
  player.finish_with(90)
  expect not player.screen().contains("Not saved")
  expect save.load("week").best(:monday) == 150 and save.load("week").best(:tuesday) == 90
}

test "the week page says Not saved too, until a save works" {
  var player = Player.from_save()
  expect not player.screen().contains("Not saved")
  Fs.free_bytes = 0
  player.press("\r\r")
  player.finish_with(150)
  player.press("w")
  expect player.standing(:monday).starts_with("$150 ") and player.screen().contains("Not saved")

  // A shift that's given up doesn't save.
  Fs.free_bytes = 1_000_000
  player.press("\r\rpw")
  expect player.screen().contains("Not saved")
  player.press("\r\r")
  player.finish_with(90)
  player.press("w")
  expect player.standing(:tuesday).starts_with("$90 ") and not player.screen().contains("Not saved")
}
