// Takes the same steps on the watcher and on the plain model in src/model.tests, and compares them.
import json
import random
import server/scenarios {
  HostProcess, main_host, move_clock, read_file, remove_file, wait, write_file,
}
import ../main { with_config }
import ../model { Field, File, Model, Spacing, Told, Version }
import ./helpers { cut_power, latest, sources_in, start_watcher }

// With so few runs and members, generated steps often concern the same files.
table SampleRun | start: Int {
  midnight      | 0
  noon          | 12
  last_noon     | -12
  last_midnight | -24
}

type SampleMember = Int where 0 <= it < 4

type Slot = Int where 1 <= it <= 7  // This picks one of the model's file hours.

type AnyHour = Int where 0 <= it <= 48

type Hours = Int where 1 <= it <= 36

type Step =
  | send(SampleRun, SampleMember, SampleMember)
  | send_one(SampleRun, SampleMember, Slot)
  | send_only_marks(SampleRun, SampleMember, Slot, Field)
  | cut_short(SampleRun, SampleMember, Slot)
  | remove(SampleRun, SampleMember, Slot)
  | send_at_any_hour(SampleRun, SampleMember, AnyHour, is_whole: Bool)
  | remove_between_steps(SampleRun)
  | clear_away(SampleRun)
  | pass_time(Hours)
  | stop(Stop)  // The watcher stays down during the next step.

type Stop = terminate | kill | cut_power

type Steps = List<Step> where it.size <= 12

fn file_at(spacing: Spacing, from: SampleRun, member: Int, slot: Int) -> File {
  File { run: from.start, member, hour: spacing.file_hours()[slot - 1] }
}

// A file that's sent again has other values.
fn send(edit expected: Model, file: File, only_marks_in: Field? = none) {
  version = Version { number: (expected.whole.get(file)?.number else 0) + 1, only_marks_in }
  expected.whole[file] = version
  expected.present.add(file)
  write_file("in/{file.path()}", file.contents(version))
}

fn cut_short(edit expected: Model, file: File) {
  expected.whole.swap_remove(file)
  expected.present.add(file)
  write_file("in/{file.path()}", file.contents(Version { number: 0 }).trim_suffix("d\n"))
}

fn remove(edit expected: Model, file: File) {
  expected.whole.swap_remove(file)
  expected.present.swap_remove(file)
  remove_file("in/{file.path()}")
}

fn stop(process: HostProcess, how: Stop) {
  match how {
    :terminate => process.signal(:term)
    :kill => process.signal(:kill)
    :cut_power => cut_power()
  }

  wait(1s)
  expect process.exit_code() is not none
}

fn take_step(edit expected: Model, step: Step, process: HostProcess) {
  spacing = expected.spacing
  match step {
    :send(from, one, other) => for member in min(one, other)..=max(one, other) {
      for slot in [3, 7, 1, 5, 2, 6, 4] {
        send(edit expected, file_at(spacing, from, member, slot))
      }
    }
    :send_one(from, member, slot) => send(edit expected, file_at(spacing, from, member, slot))
    :send_only_marks(from, member, slot, field) =>
      send(edit expected, file_at(spacing, from, member, slot), field)
    :cut_short(from, member, slot) => cut_short(edit expected, file_at(spacing, from, member, slot))
    :remove(from, member, slot) => remove(edit expected, file_at(spacing, from, member, slot))
    :send_at_any_hour(from, member, hour, is_whole) => {
      file = File { run: from.start, member, hour }
      if is_whole { send(edit expected, file) } else { cut_short(edit expected, file) }
    }
    :remove_between_steps(from) => for file in expected.present.keys() {
      if file.run == from.start and not spacing.file_hours().has(file.hour) {
        remove(edit expected, file)
      }
    }
    :clear_away(from) => for file in expected.present.keys() {
      if file.run == from.start { remove(edit expected, file) }
    }
    :pass_time(hours) => {
      expected.now += hours
      move_clock(1h * hours)
    }
    :stop(how) => stop(process, how)
  }
}

fn told_in(folder: Str) -> Told? {
  text = try read_file("out/{folder}/issue.json")
  issue = json.parse(text)
  (product, cycle) = (issue.at("product").at("name").text(), issue.at("cycle").text())
  expect folder == "{product}/{cycle}/{issue.at("number").decode<Int>().zero_pad(3)}"

  var too_thin = List<Text>()
  for thin in issue.at("too_thin").items() {
    too_thin.push("{thin.at("run").text()} {thin.at("members").decode<Int>()}")
  }

  times = ["issued_at", "deadline", "first_valid_at", "last_valid_at"]
  outcome = issue.at("outcome")
  var told = Told {
    times: times.map(name => copy issue.at(name).text()[..13]),
    too_thin,
    outcome: outcome.at("status").text(),
    values: read_file("out/{folder}/values.txt"),
  }

  if told.outcome == "available" {
    members = outcome.at("members").decode<List<Int>>()
    told.outcome.add(" {outcome.at("reason").text()} {outcome.at("run").text()} {members}")
    told.sources = sources_in(text)
  }

  told
}

fn expect_outbox(expected: Model) {
  paths = main_host().edit_disk(disk => disk.files.keys())
  found = paths.filter_map(path => path.strip_prefix("out/")?.strip_suffix("/issue.json"))
  expect Set.of(found.map(folder => copy folder)) == Set.of(expected.issues.keys())
  for folder, issue in expected.issues { expect told_in(folder) == issue }
  for product, folder in expected.latest { expect "{product}/{latest(product)}" == folder }
}

// Takes each step on both the watcher and the model, and compares all that's been published.
fn compare_with_model(spacing: Spacing, steps: [Step]) -> Model {
  var expected = Model { spacing }
  with_config(spacing.config, () => {
    var process = start_watcher(), is_down = false
    expected.issue_what_is_due()
    for step in steps {
      take_step(edit expected, step, process)
      was_down = replace(edit is_down, step is :stop(_))
      if not is_down {
        if was_down { process = start_watcher() }
        wait(2s)
        expected.issue_what_is_due()
      }

      expect_outbox(expected)
    }
  })

  expected
}

test "the watcher agrees with a plain model, in any order of arrival" (steps: Steps)
    with scenarios {
  set_time_limit(120s)
  for spacing in Spacing.all {
    _ = compare_with_model(spacing, steps + [:pass_time(1), :pass_time(2), :pass_time(10)])
  }
}

// Generated lists tend to be short, and a reissue takes several steps that build on each other.
test "the watcher agrees with the model through a long, busy day" (seed: u16) with scenarios {
  set_time_limit(120s)
  var rng = random.new(seed), steps = List<Step>()
  for _ in 0..40 {
    (from, member, slot) = (SampleRun.all[rng.below(4)], rng.below(4), 1 + rng.below(7))
    steps.push(match rng.below(21) {
      0..=4 => :send(from, member, member)
      5 => :send(from, member, rng.below(4))
      6 => :send_one(from, member, slot)
      7 => :cut_short(from, member, slot)
      8 => :remove(from, member, slot)
      9 => :clear_away(from)
      10..=12 => :pass_time(1 + rng.below(4))
      13 | 14 => :send_at_any_hour(from, member, rng.below(49), rng.below(2) == 0)
      15 => :remove_between_steps(from)
      16 | 17 => :send_only_marks(from, member, slot, Field.all[rng.below(3)])
      else => :stop(Stop.all[rng.below(3)])
    })
  }

  for spacing in Spacing.all { _ = compare_with_model(spacing, steps) }
}

test "the watcher agrees with the model on one more file at any hour, in a new run or an older one"
    with scenarios {
  set_time_limit(120s)
  (from, hour) = (each(SampleRun.midnight, SampleRun.last_noon), each(0..=31))
  _ = compare_with_model(each(Spacing.all), [
    :send_at_any_hour(from, 0, hour, hour % 2 == 0),
    :send(from, 0, 1),
    :pass_time(1),
    :remove_between_steps(from),
  ])
}

test "the watcher agrees with the model on only marks in any field of any file, and their correction"
    with scenarios {
  set_time_limit(120s)
  (from, slot, field) =
    (each(SampleRun.midnight, SampleRun.last_noon), each(1..=7), each(Field.all))
  var steps: List<Step> = [:pass_time(1), :send(from, 0, 0), :send_only_marks(from, 1, slot, field)]
  for other in 1..=7 {
    if other != slot { steps.push(:send_one(from, 1, other)) }
  }

  _ = compare_with_model(each(Spacing.all), steps + [:send_one(from, 1, slot)])
}

// The outcomes are written out, so that this checks the model as well.
test "the watcher agrees with the model on a day when every rule comes up" with scenarios {
  expected = compare_with_model(:even, [
    :send(:last_noon, 0, 3),
    :send(:noon, 0, 0),  // It's dated three hours from now.
    :send(:midnight, 2, 2),
    :stop(:kill),
    :pass_time(1),
    :send(:midnight, 0, 0),
    :stop(:cut_power),
    :clear_away(:midnight),
    :send(:midnight, 0, 3),
    :pass_time(2),
    :stop(:terminate),
    :pass_time(34),  // Cycles open and close while the watcher is down.
  ])

  told = expected.issues.map((folder, issue) => "{folder} {issue.outcome}").sorted()
  expect told == [
    "frost/2027022818/001 unavailable",
    "frost/2027022818/002 available older_run 2027022812 [0, 1, 2, 3]",
    "frost/2027022818/003 available newer_run 2027030100 [2]",
    "frost/2027022818/004 available fuller_set 2027030100 [0, 1, 2, 3]",
    "frost/2027030106/001 available enough_members 2027030112 [0]",
    "frost/2027030206/001 unavailable",
    "rain/2027022812/001 unavailable",
    "rain/2027022812/002 available enough_members 2027022812 [0, 1, 2, 3]",
    "rain/2027030100/001 available older_run 2027022812 [0, 1, 2, 3]",
    "rain/2027030100/002 available newer_run 2027030100 [0, 2]",
    "rain/2027030100/003 available fuller_set 2027030100 [0, 1, 2, 3]",
    "rain/2027030212/001 unavailable",
  ]
}

test "the watcher agrees with the model on a day of periods and running totals" with scenarios {
  expected = compare_with_model(:uneven, [
    :send(:last_noon, 0, 3),
    :pass_time(1),
    :send(:midnight, 0, 3),
    :send(:midnight, 0, 3),  // Each file is corrected.
    :send(:noon, 0, 3),
    :pass_time(2),
  ])

  // Both begin at the start of the noon run, which is complete, but three snow totals dip below 0.
  outcomes = ["chill", "drifts"][..].map(name => expected.issues["{name}/2027030106/003"].outcome)
  expect outcomes
    == ["available newer_run 2027030112 [0, 1, 2, 3]", "available newer_run 2027030112 [3]"]
}

test "the watcher agrees with the model as members come one by one, and marks leave a point too few"
    with scenarios {
  var steps: List<Step> = [:pass_time(3)]
  for from in [SampleRun.last_noon, SampleRun.midnight, SampleRun.noon] {
    for member in 0..4 { steps.push(:send(from, member, member)) }
  }

  expected = compare_with_model(:uneven, steps)
  expect expected.issues.any((_, issue) => issue.values?.contains("nan") == true)
}
