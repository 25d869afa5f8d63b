import file_details
import sim
import system { FakeDisk }
import tasks
import ./samples {
  Settings, config_for, config_json, decode_config, deliver_by, file_text, morning_settings, rain,
  rain_file, run_named, today, totals_settings, utc,
}

with Fs, Disk, FileInfo, FileControl = FakeDisk.new()

// For tests on a fake disk. The scenes have a `deliver` for their simulated machine.
pub fn deliver(run: Str, members: [Int], hours: [Int] = [6, 12, 18]) {
  deliver_by((path, text) => Fs.write_file(path, text), run, members, hours)
}

fn new_inbox() -> Inbox { Inbox.new("in", config_for(2)) }

fn Inbox.look(edit self, now: Str = "2027-03-01T09:00") -> Survey {
  @survey(Edition { product: rain(), cycle: run_named(today) }, utc(now))
}

fn Survey.counts(self) -> Text {
  @lineups.map(lineup => "{lineup.run}:{lineup.members.size}").join(" ")
}

fn Survey.gap_lines(self) -> Text { @gaps.map(gap => "{gap}").join("\n") }

test "a member counts once the hole in its hours is filled" {
  var inbox = new_inbox()
  deliver(today, [0])
  deliver(today, [1], [0, 6, 18, 24])
  expect inbox.look().counts() == "{today}:1"
  expect inbox.look().gap_lines() == "{today}/m01/f012.txt is missing"

  deliver(today, [1], [12])
  expect inbox.look().counts() == "{today}:2"
}

test "a survey goes back as far as the first run with enough, and never into the future" {
  var inbox = new_inbox()
  deliver(today, [0])
  deliver("2027022818", [0, 1])
  deliver("2027022812", [0, 1], [18, 24, 30])
  deliver("2027022800", [0, 1], [30, 36, 42])
  Fs.write_file("in/README", "not a run")
  expect inbox.look().counts() == "{today}:1 2027022818:0 2027022812:2"
  expect inbox.look("2027-02-28T17:59").counts() == "2027022812:2"
}

test "a bad file keeps its member out until it's replaced" {
  (from, to, problem) = each(
    ("end\n", "", "has no end line"),
    ("1 12", "1 1x", "has a bad value at line 3"),
    ("1 12", "1 12 0", "doesn't fit the grid at line 3"),
    ("end", "field snow\n0 nan\nend", "has a bad value at line 5"),
    ("rain", "snow", "has no field rain"),
    (today, "2027022812", "says that it's 2027022812/m01/f012.txt"),
    ("member 1", "member 0", "says that it's 2027030100/m00/f012.txt"),
  )
  var inbox = new_inbox()
  deliver(today, [0, 1])
  io.save("in/2027030100/m01/f012.txt", file_text(today, 1, 12).replace(from, to))
  _ = tasks.sleep(each(0s, 1m))
  expect inbox.look().gap_lines() == "{today}/m01/f012.txt {problem}"

  io.save("in/2027030100/m01/f012.txt", file_text(today, 1, 12))
  expect inbox.look().counts() == "{today}:2"
}

test "a file that looks whole doesn't count until its writer closes it" {
  var inbox = new_inbox()
  deliver(today, [0, 1])
  writer = io.open_to_write("in/2027030100/m01/f012.txt")
  expect inbox.look().gap_lines() == "{today}/m01/f012.txt is still being written"

  writer.close()
  expect inbox.look().counts() == "{today}:2"
}

test "a member stops counting when a file is spoiled in place, and counts again when it's mended" {
  var inbox = new_inbox()
  deliver(today, [0, 1])
  expect inbox.look().counts() == "{today}:2"

  // Neither write changes the file's size or its inode.
  _ = tasks.sleep(1m)
  whole = file_text(today, 1, 12)
  io.open_to_write("in/2027030100/m01/f012.txt").write_at(0, rain_file(today, 1, 12, "1 1x"))
  expect inbox.look().counts() == "{today}:1"

  _ = tasks.sleep(each(0s, 1m))
  io.open_to_write("in/2027030100/m01/f012.txt").write_at(0, whole)
  expect inbox.look().counts() == "{today}:2"
}

test "a change is noticed though the sender puts the file's times back" {
  var inbox = new_inbox()
  deliver(today, [0, 1])
  path: Path = "in/2027030100/m01/f012.txt"
  sent_at = (file_details.metadata(path, false) else panic("it's there")).modified
  expect inbox.look().counts() == "{today}:2"

  _ = tasks.sleep(1m)
  io.open_to_write(path).write_at(0, "xyz")
  file_details.set_times(path, sent_at, sent_at)
  expect inbox.look().counts() == "{today}:1"
}

fn overwrite(text: Str) {
  io.open_to_write("in/2027030100/m01/f012.txt").write_at(0, text)
}

test "a file that's mended in the same tick of the disk's clock counts" {
  var inbox = new_inbox()
  deliver(today, [0, 1])
  sim.set_max_delay(0ms)  // No time passes, so the file's stamp stays the same.
  overwrite(rain_file(today, 1, 12, "1 1x"))
  expect inbox.look().counts() == "{today}:1"

  overwrite(file_text(today, 1, 12))
  expect inbox.look().counts() == "{today}:2"
}

test "a file of only marks that's mended in the same tick of the disk's clock counts" {
  var inbox = Inbox.new("in", Settings { ..morning_settings, missing_value: "99" }.config())
  deliver(today, [0, 1])
  sim.set_max_delay(0ms)  // No time passes, so the file's stamp stays the same.
  overwrite(rain_file(today, 1, 12, "99 99"))
  expect inbox.look().counts() == "{today}:1"

  overwrite(rain_file(today, 1, 12, "99 12"))
  expect inbox.look().counts() == "{today}:2"
}

test "a whole file that's corrected in the same tick is caught by its digest, and then counts" {
  var inbox = new_inbox()
  deliver(today, [0, 1])
  sim.set_max_delay(0ms)  // No time passes, so the file's stamp stays the same.
  overwrite(file_text(today, 1, 12))
  _ = inbox.look()
  overwrite(rain_file(today, 1, 12, "7 12"))
  stale = inbox.look().lineups[0].members[1].sources[1]
  gap = Gap { file: stale.id, problem: :being_written }
  expect inbox.reader.read_field(stale, "rain") fails found and found == gap

  inbox.prepare_to_retry(gap)
  fresh = inbox.look().lineups[0].members[1].sources[1]
  expect inbox.reader.read_field(fresh, "rain") == [7, 12]
}

test "a file that can't be read is tried again, though it hasn't changed" {
  var inbox = new_inbox()
  deliver(today, [0, 1])
  file_details.chmod("in/2027030100/m01/f012.txt", 0)
  _ = tasks.sleep(1m)
  expect inbox.look().gap_lines().starts_with("{today}/m01/f012.txt can't be read")

  Fs.ignores_modes = true
  expect inbox.look().counts() == "{today}:2"
}

test "each file between steps is named, even while its member lacks another" {
  var inbox = new_inbox()
  deliver(today, [0], [0, 6, 12, 18, 19])
  for name in ["f9.txt", "f0009.txt", "f009.txt.part"] {
    Fs.write_file("in/{today}/m00/{name}", "")
  }

  deliver(today, [1], [1, 6, 17, 18])
  expect inbox.look().counts() == "{today}:1"
  expect inbox.look().gap_lines() == """
    {today}/m01/f012.txt is missing
    {today}/m01/f001.txt is between steps, so a total would leave it out
    {today}/m01/f017.txt is between steps, so a total would leave it out
    """
}

test "a member from beyond the ensemble doesn't count" {
  var inbox = new_inbox()
  deliver(today, [0, 2])
  expect inbox.look().counts() == "{today}:1"
}

test "files are forgotten once they're no longer needed" {
  var inbox = new_inbox()
  deliver(today, [0])
  _ = inbox.look()
  inbox.end_pass()
  expect inbox.inspected.latest.size == 3
  inbox.end_pass()
  expect inbox.inspected.latest.is_empty()
}

// On two points, where rain and snow are both running totals.
fn totals_inbox() -> Inbox {
  of_rain = Settings { ..totals_settings, columns: 2, running_totals: `{"rain": 0.05, "snow": 1}` }
  of_snow = Settings { ..of_rain, name: "snow", field: "snow" }
  Inbox.new("in", decode_config(config_json([of_rain, of_snow])))
}

fn put_totals(hour: Int, rain_row: Str, snow_row: Str = "0 0") {
  io.make_folders("in/{today}/m00")
  text = "run {today} member 0 hour {hour}\nfield rain\n{rain_row}\nfield snow\n{snow_row}\nend\n"
  io.open_to_write("in/{today}/m00/f{hour.zero_pad(3)}.txt").write_at(0, text)
}

// Makes a pass, and returns how many members count toward rain and toward snow.
fn Inbox.count_totals(edit self) -> List<Size> {
  var counts = List<Size>()
  for product in copy @reader.config.products {
    survey = @survey(Edition { product, cycle: run_named(today) }, utc("2027-03-01T09:00"))
    counts.push(survey.lineups[0].members.size)
  }

  @end_pass()
  counts
}

test "a fall at any point counts, by its own field's tolerance" {
  (rain_row, snow_row, counts) = each(
    ("4.95 9", "4 4", (1, 1)),
    ("4.94 9", "4 4", (0, 1)),
    ("9 4.94", "4 4", (0, 1)),
    ("5 5", "9 3.9", (1, 0)),
  )
  put_totals(6, "5 5", "5 5")
  put_totals(18, rain_row, snow_row)
  var inbox = totals_inbox()
  expect inbox.count_totals() == [counts.0, counts.1]
}

test "a fall that's mended in the same tick of the disk's clock is noticed in the next pass" {
  sim.set_max_delay(0ms)  // No time passes, so the files' stamps stay the same.
  put_totals(6, "5 5")
  put_totals(18, "4 9")
  var inbox = totals_inbox()
  expect inbox.count_totals() == [0, 1]

  if each(true, false) { put_totals(6, "3 5") } else { put_totals(18, "6 9") }
  expect inbox.count_totals() == [1, 1]
}

test "totals aren't read again while their files are unchanged, and old ones are forgotten" {
  put_totals(6, "5 5")
  put_totals(18, each("4 9", "6 9"))
  _ = tasks.sleep(1m)
  var inbox = totals_inbox()
  counts = inbox.count_totals()
  reads = Disk.read_at.calls.size
  expect reads > 0
  for _ in 0..3 { expect inbox.count_totals() == counts }
  expect Disk.read_at.calls.size == reads

  put_totals(18, "7 9")
  expect inbox.count_totals() == [1, 1] and inbox.compared.lowest_changes.size == 2
  inbox.end_pass()
  expect inbox.compared.lowest_changes.is_empty()
}
