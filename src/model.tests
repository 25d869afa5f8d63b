// The spec, in the plainest terms. It calls none of the program's code. Times are whole hours from
// midnight on 2027-03-01.
import codec
import sha256
import time

// Frost's cycles fall between runs, later runs can serve it, and up to three are open at once.
const even_config = """
  \{
    "members": 4,
    "grid": \{"columns": 2, "rows": 1\},
    "products": [\{
      "name": "rain", "field": "rain", "over_hours": "sum", "over_members": "mean",
      "cycles": [0, 12], "hours": \{"first": 6, "last": 18, "step": 6\}, "deadline": "10h",
      "min_members": 2, "reissue_gain": 3, "max_run_age_hours": 24
    \}, \{
      "name": "frost", "field": "cold", "over_hours": "min", "over_members": \{"percentile": 100\},
      "cycles": [18, 6], "hours": \{"first": 12, "last": 18, "step": 6\}, "deadline": "14h",
      "min_members": 1, "reissue_gain": 2, "max_run_age_hours": 6
    \}]
  \}
  """

// All but the last have periods. A run from 6 hours after the second one's cycle fits it, and one
// from 18 hours before doesn't. Neither will do for the last.
const uneven_config = """
  \{
    "members": 4,
    "file_hours": [\{"first": 3, "last": 12, "step": 3\}, \{"first": 18, "last": 30, "step": 6\}],
    "running_totals": \{"snow": 48\},
    "missing_value": -9996,
    "grid": \{"columns": 2, "rows": 1\},
    "products": [\{
      "name": "showers", "field": "rain", "over_hours": "sum", "over_members": "mean",
      "cycles": [0, 12], "period": \{"from": 6, "to": 18\}, "deadline": "10h",
      "min_members": 2, "reissue_gain": 1, "max_run_age_hours": 24
    \}, \{
      "name": "chill", "field": "cold", "over_hours": "min", "over_members": \{"percentile": 100\},
      "cycles": [18, 6], "period": \{"from": 6, "to": 18\}, "deadline": "4h",
      "min_members": 1, "reissue_gain": 2, "max_run_age_hours": 18
    \}, \{
      "name": "snow", "field": "snow", "over_hours": "sum", "over_members": "mean",
      "cycles": [0, 12], "period": \{"from": 0, "to": 18\}, "deadline": "10h",
      "min_members": 2, "reissue_gain": 1, "max_run_age_hours": 24
    \}, \{
      "name": "drifts", "field": "snow", "over_hours": "sum", "over_members": "mean",
      "cycles": [18, 6], "period": \{"from": 6, "to": 18\}, "deadline": "4h",
      "min_members": 1, "reissue_gain": 1, "max_run_age_hours": 18
    \}, \{
      "name": "burst", "field": "rain", "over_hours": "sum", "over_members": "mean",
      "cycles": [18, 6], "hours": \{"first": 18, "last": 18, "step": 6\}, "deadline": "4h",
      "min_members": 1, "reissue_gain": 1, "max_run_age_hours": 18
    \}]
  \}
  """

// How a model spaces its files.
pub table Spacing | config: Str {
  even            | even_config
  uneven          | uneven_config
}

pub fn Spacing.file_hours(self) -> List<Int> {
  match self {
    :even => [6, 12, 18, 24, 30, 36, 42]
    :uneven => [3, 6, 9, 12, 18, 24, 30]
  }
}

// Snow is a running total.
pub type Field = rain | cold | snow

const snow_tolerance = 48

// This is a mark in the uneven configuration, and a real value in the other.
const mark = -9996

// `first` is the first of its hours, or where its period begins. They all end at hour 18.
pub table Kind | spacing: Spacing | field: Field | cycle: Int | first: Int | delay: Int
    | minimum: Int | gain: Int | age: Int {
  rain    | :even   | :rain | 0 | 6  | 10 | 2 | 3 | 24
  frost   | :even   | :cold | 6 | 12 | 14 | 1 | 2 | 6
  showers | :uneven | :rain | 0 | 6  | 10 | 2 | 1 | 24
  chill   | :uneven | :cold | 6 | 6  | 4  | 1 | 2 | 18
  snow    | :uneven | :snow | 0 | 0  | 10 | 2 | 1 | 24
  drifts  | :uneven | :snow | 6 | 6  | 4  | 1 | 1 | 18
  burst   | :uneven | :rain | 6 | 18 | 4  | 1 | 1 | 18
}

fn Kind.has_hours(self) -> Bool { self is :rain | :frost | :burst }

fn moment(hour: Int) -> Moment {
  (time.parse("2027-03-01T00:00:00Z") else panic("that's a time")) + 1h * hour
}

// As in 2027-03-01T09.
fn stamp(hour: Int) -> Text { time.format(moment(hour))[..13] }

fn name(hour: Int) -> Text { stamp(hour).replace("-", "").replace("T", "") }

pub data File { run: Int, member: Int, hour: Int }

pub fn File.path(self) -> Text { "{name(@run)}/m0{@member}/f{@hour.zero_pad(3)}.txt" }

// One sending of a file. One of its fields may have only marks.
pub data Version { number: Int, only_marks_in: Field? = none }

// Scattered multiples of 12, so that a mean of up to four is whole.
fn File.value(self, field: Field, version: Version, point: Int) -> Int {
  mixed = @run * 7 + @member * 13 + @hour * 5 + Int(field) * 17 + version.number * 3 + point * 11
  if mixed.floor_mod(19) == 0 or version.only_marks_in == field { return mark }
  if field is :snow { return 12 * (@hour + (mixed * mixed).floor_mod(41) - 26) }  // It often dips.
  12 * ((mixed * mixed).floor_mod(101) - 20)
}

pub fn File.contents(self, version: Version) -> Text {
  var text = "run {name(@run)} member {@member} hour {@hour}\n"
  for field in Field.all {
    text.add("field {field.name}\n{@value(field, version, 0)} {@value(field, version, 1)}\n")
  }

  "{text}end\n"
}

// All that an issue tells a forecaster. `times` are when it was issued and due, and what it covers.
pub data Told {
  times: List<Text>,
  too_thin: List<Text>,
  outcome: Text,
  sources: List<Text> = [],
  values: Text? = none,
}

// A run with enough members, and the hours that it's needed for.
data Choice { run: Int, members: List<Int>, hours: List<Int> }

pub data Model {
  spacing: Spacing,
  now: Int = 9,
  whole: Map<File, Version> = Map(),  // each file that has fully arrived
  present: Set<File> = Set(),         // every file in the inbox, whole or not
  issues: Map<Text, Told> = Map(),    // by folder, such as rain/2027030100/001
  latest: Map<Text, Text> = Map(),    // each product's newest folder
  // the run that each edition was last made from, and its size
  used: Map<Text, (Int, Int)> = Map(),
}

pub fn Model.issue_what_is_due(edit self) {
  for kind in Kind.all {
    if kind.spacing != @spacing { continue }
    for cycle in @now - 48..=@now {
      if cycle.floor_mod(12) == kind.cycle and @now < cycle + 12 + kind.delay {
        @update(kind, cycle)
      }
    }
  }
}

fn Model.update(edit self, kind: Kind, cycle: Int) {
  edition = "{kind.name}/{name(cycle)}"
  var count = @issues.count((folder, _) => folder.starts_with(edition))
  (choice, too_thin) = @choose(kind, cycle)
  times = [@now, cycle + kind.delay, cycle + kind.first, cycle + 18][..].map(stamp)
  is_due = @now >= cycle + kind.delay

  var told: Told? = none
  if choice is some(chosen) {
    if @reason(kind, cycle, chosen, @used.get(edition)) is some(reason) {
      @used[edition] = (chosen.run, chosen.members.size)
      told = Told {
        times,
        too_thin,
        outcome: "available {reason} {name(chosen.run)} {chosen.members}",
        sources: @sources(chosen),
        values: "{@value(kind, chosen, 0)} {@value(kind, chosen, 1)}\n",
      }
    }
  } else if is_due and count == 0 {
    told = Told { times, too_thin, outcome: "unavailable" }
  }

  if told is some(issue) {
    count += 1
    @issues["{edition}/{count.zero_pad(3)}"] = issue
  }

  if count > 0 { @latest[kind.name] = "{edition}/{count.zero_pad(3)}" }
}

// The newest run with enough members, and the newer ones that have too few.
fn Model.choose(self, kind: Kind, cycle: Int) -> (Choice?, List<Text>) {
  var too_thin = List<Text>()
  for run in reverse cycle - kind.age..@now + 1 {
    hours = kind.hours_needed(cycle - run) else continue
    members = [0, 1, 2, 3].filter(member => {
      hours.all(hour => @whole.has(File { run, member, hour }))
        and not hours.any(
          hour => [0, 1].all(point => @is_marked(kind.field, run, member, [hour], point))
        )
        and (kind.field is not :rain or @files_of_rain(kind, cycle, run, member) == hours.size)
        and (kind.field is not :snow or [0, 1].all(point => {
          @is_marked(:snow, run, member, hours, point)
            or @snowfall(run, member, hours, point) >= -snow_tolerance
        }))
    })

    if members.size >= kind.minimum { return (Choice { run, members, hours }, too_thin) }
    if members.size > 0 { too_thin.push("{name(run)} {members.size}") }
  }

  (none, too_thin)
}

// This is none if a run of that age won't do.
fn Kind.hours_needed(self, age: Int) -> List<Int>? {
  (begin, end, file_hours) = (@first + age, 18 + age, @spacing.file_hours())
  if @has_hours() {
    var hours = List<Int>()
    for hour in begin..=end by 6 { hours.push(hour) }
    if @spacing is :uneven and files_of_period(file_hours, begin - 6, end) != hours { return none }
    return if begin < 6 { none } else { hours }
  }

  files = try files_of_period(file_hours, begin, end)
  if @field is :snow { [begin, end].filter(hour => hour > 0) } else { files }
}

// This is none unless the run fits the period.
fn files_of_period(file_hours: [Int], begin: Int, end: Int) -> List<Int>? {
  if not ((begin == 0 or file_hours.has(begin)) and file_hours.has(end)) { return none }
  file_hours.filter(hour => begin < hour <= end)
}

// How many files have some of the rain that falls in a total's time. It has to use them all.
fn Model.files_of_rain(self, kind: Kind, cycle: Int, run: Int, member: Int) -> Int {
  begin = cycle + kind.first - if kind.has_hours() { 6 } else { 0 }
  @present.count(file => {
    file.run == run and file.member == member and begin < run + file.hour <= cycle + 18
  })
}

fn Model.is_marked(self, field: Field, run: Int, member: Int, hours: [Int], point: Int) -> Bool {
  @spacing is :uneven and hours.any(hour => {
    file = File { run, member, hour }
    file.value(field, @whole[file], point) == mark
  })
}

// The total at the last hour, less the one at the first if there are two.
fn Model.snowfall(self, run: Int, member: Int, hours: [Int], point: Int) -> Int {
  totals = [0] + hours.map(hour => {
    file = File { run, member, hour }
    file.value(:snow, @whole[file], point)
  })

  totals[totals.size - 1] - totals[totals.size - 2]
}

fn Model.reason(self, kind: Kind, cycle: Int, chosen: Choice, used: (Int, Int)?) -> Text? {
  (run, size) = used else {
    if chosen.run >= cycle { return "enough_members" }
    return if @now >= cycle + kind.delay { "older_run" } else { none }
  }

  if chosen.run > run { return "newer_run" }
  gain = chosen.members.size - size
  is_fuller = gain >= kind.gain or (gain > 0 and chosen.members.size == 4)
  if chosen.run == run and is_fuller { "fuller_set" } else { none }
}

fn Model.sources(self, chosen: Choice) -> List<Text> {
  var listed = List<Text>()
  for member in chosen.members {
    for hour in chosen.hours {
      file = File { run: chosen.run, member, hour }
      text = file.contents(@whole[file])
      listed.push("in/{file.path()} {text.size} {codec.hex(sha256.sha256(text))}")
    }
  }

  listed
}

fn Model.value(self, kind: Kind, chosen: Choice, point: Int) -> Text {
  remaining = chosen.members.filter(member => {
    not @is_marked(kind.field, chosen.run, member, chosen.hours, point)
  })

  if remaining.size < kind.minimum { return "nan" }
  "{@statistic(kind, Choice { ..chosen, members: remaining }, point)}"
}

fn Model.statistic(self, kind: Kind, chosen: Choice, point: Int) -> Int {
  by_member = chosen.members.map(member => chosen.hours.map(hour => {
    file = File { run: chosen.run, member, hour }
    file.value(kind.field, @whole[file], point)
  }))

  match kind.field {
    :rain => by_member.sum(values => values.sum()) / by_member.size
    :cold => by_member.filter_map(values => values.min()).max() else panic("it has a member")
    :snow => chosen.members.sum(
      member => max(@snowfall(chosen.run, member, chosen.hours, point), 0)
    ) / by_member.size
  }
}
