import io
import system { FakeDisk }
import ./editions { Edition }
import ./inbox { Inbox, deliver }
import ./samples { config_for, rain, rain_file, run_named, today, utc }

with Fs, Disk, FileInfo, FileControl = FakeDisk.new()

fn full_inbox() -> Inbox {
  deliver(today, [0, 1, 2], [0, 6, 12, 18, 24])
  Inbox.new("in", config_for(3))
}

fn newest(edit files: Inbox) -> Lineup {
  edition = Edition { product: rain(), cycle: run_named(today) }
  files.survey(edition, utc("2027-03-01T09:00")).lineups[0]
}

test "rainfall is the members' mean total, over just the product's hours" {
  var files = full_inbox(), progress: Progress = Map()
  lineup = newest(edit files)
  expect product_values(files.reader, rain(), lineup, edit progress) == [3, 36]
}

test "a file that changes after the survey isn't used, and the second time its member is left out" {
  var files = full_inbox(), progress: Progress = Map()
  lineup = newest(edit files)
  row = each("5 12", "5.0 12")  // The second makes the file longer.
  io.save("in/2027030100/m02/f012.txt", rain_file(today, 2, 12, row))
  gap = Gap { file: lineup.members[2].sources[1].id, problem: :being_written }
  expect product_values(files.reader, rain(), lineup, edit progress) fails found and found == gap

  files.prepare_to_retry(gap)
  again = newest(edit files)
  expect product_values(files.reader, rain(), again, edit progress) == [4, 36]

  io.save("in/2027030100/m02/f012.txt", rain_file(today, 2, 12, "8 12"))
  expect product_values(files.reader, rain(), again, edit progress) fails second and second == gap
  files.prepare_to_retry(gap)
  others = newest(edit files)
  expect product_values(files.reader, rain(), others, edit progress) == [1.5, 36]

  files.end_pass()
  corrected = newest(edit files)
  expect product_values(files.reader, rain(), corrected, edit progress) == [5, 36]
}

test "after a change, only that file's member is read again" {
  var files = full_inbox(), progress: Progress = Map()
  lineup = newest(edit files)
  io.save("in/2027030100/m00/f012.txt", rain_file(today, 0, 12, "3.0 12"))
  expect product_values(files.reader, rain(), lineup, edit progress) fails _

  corrected = newest(edit files)
  for member in 1..3 { io.remove_tree("in/2027030100/m0{member}") }
  expect product_values(files.reader, rain(), corrected, edit progress) == [4, 36]
}

test "a member that's been read is read again if it's corrected before the next try" {
  var files = full_inbox(), progress: Progress = Map()
  lineup = newest(edit files)
  io.save("in/2027030100/m00/f012.txt", rain_file(today, 0, 12, "3.0 12"))
  expect product_values(files.reader, rain(), lineup, edit progress) fails _

  io.save("in/2027030100/m01/f012.txt", rain_file(today, 1, 12, "4.0 12"))
  corrected = newest(edit files)
  expect product_values(files.reader, rain(), corrected, edit progress) == [5, 36]
}
