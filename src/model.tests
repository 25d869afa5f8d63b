// The spec, in the plainest terms. It calls none of the program's code. Times are whole hours from
// midnight on 2027-03-01.
import codec
import sha256
import time

// Frost's cycles fall between runs, later runs can serve it, and up to three are open at once.
pub const model_config = """
  \{
    "members": 4,
    "grid": \{"columns": 2, "rows": 1\},
    "products": [\{
      "name": "rain", "field": "rain", "over_hours": "sum", "over_members": "mean",
      "cycles": [0, 12], "hours": \{"first": 6, "last": 18, "step": 6\}, "deadline": "10h",
      "min_members": 2, "reissue_gain": 3, "max_run_age_hours": 24
    \}, \{
      "name": "frost", "field": "cold", "over_hours": "min", "over_members": \{"percentile": 100\},
      "cycles": [18, 6], "hours": \{"first": 12, "last": 18, "step": 6\}, "deadline": "14h",
      "min_members": 1, "reissue_gain": 2, "max_run_age_hours": 6
    \}]
  \}
  """

pub table Kind | field: Str | cycle: Int | first: Int | delay: Int | minimum: Int | gain: Int
    | age: Int {
  rain  | "rain" | 0 | 6  | 10 | 2 | 3 | 24
  frost | "cold" | 6 | 12 | 14 | 1 | 2 | 6
}

fn moment(hour: Int) -> Moment {
  (time.parse("2027-03-01T00:00:00Z") else panic("that's a time")) + 1h * hour
}

// As in 2027-03-01T09.
fn stamp(hour: Int) -> Text { time.format(moment(hour))[..13] }

fn name(hour: Int) -> Text { stamp(hour).replace("-", "").replace("T", "") }

pub data File { run: Int, member: Int, hour: Int }

pub fn File.path(self) -> Text { "{name(@run)}/m0{@member}/f{@hour.zero_pad(3)}.txt" }

// Scattered multiples of 12, so that a mean of up to four is whole.
fn File.value(self, kind: Kind, version: Int, point: Int) -> Int {
  mixed = @run * 7 + @member * 13 + @hour * 5 + Int(kind) * 17 + version * 3 + point * 11
  12 * ((mixed * mixed).floor_mod(101) - 20)
}

pub fn File.contents(self, version: Int) -> Text {
  var text = "run {name(@run)} member {@member} hour {@hour}\n"
  for kind in Kind.all {
    text.add("field {kind.field}\n{@value(kind, version, 0)} {@value(kind, version, 1)}\n")
  }

  "{text}end\n"
}

// All that an issue tells a forecaster. `times` are when it was issued and due, and what it covers.
pub data Told {
  times: List<Text>,
  too_thin: List<Text>,
  outcome: Text,
  sources: List<Text> = [],
  values: Text? = none,
}

// A run with enough members, and the hours that it's needed for.
data Choice { run: Int, members: List<Int>, hours: List<Int> }

pub data Model {
  now: Int = 9,
  whole: Map<File, Int> = Map(),    // the version of each file that has fully arrived
  present: Set<File> = Set(),       // every file in the inbox, whole or not
  issues: Map<Text, Told> = Map(),  // by folder, such as rain/2027030100/001
  latest: Map<Text, Text> = Map(),  // each product's newest folder
  // the run that each edition was last made from, and its size
  used: Map<Text, (Int, Int)> = Map(),
}

pub fn Model.issue_what_is_due(edit self) {
  for kind in Kind.all {
    for cycle in @now - 48..=@now {
      if cycle.floor_mod(12) == kind.cycle and @now < cycle + 12 + kind.delay {
        @update(kind, cycle)
      }
    }
  }
}

fn Model.update(edit self, kind: Kind, cycle: Int) {
  edition = "{kind.name}/{name(cycle)}"
  var count = @issues.count((folder, _) => folder.starts_with(edition))
  (choice, too_thin) = @choose(kind, cycle)
  times = [@now, cycle + kind.delay, cycle + kind.first, cycle + 18][..].map(stamp)
  is_due = @now >= cycle + kind.delay

  var told: Told? = none
  if choice is some(chosen) {
    if @reason(kind, cycle, chosen, @used.get(edition)) is some(reason) {
      @used[edition] = (chosen.run, chosen.members.size)
      told = Told {
        times,
        too_thin,
        outcome: "available {reason} {name(chosen.run)} {chosen.members}",
        sources: @sources(chosen),
        values: "{@value(kind, chosen, 0)} {@value(kind, chosen, 1)}\n",
      }
    }
  } else if is_due and count == 0 {
    told = Told { times, too_thin, outcome: "unavailable" }
  }

  if told is some(issue) {
    count += 1
    @issues["{edition}/{count.zero_pad(3)}"] = issue
  }

  if count > 0 { @latest[kind.name] = "{edition}/{count.zero_pad(3)}" }
}

// The newest run with enough members, and the newer ones that have too few.
fn Model.choose(self, kind: Kind, cycle: Int) -> (Choice?, List<Text>) {
  var too_thin = List<Text>()
  for run in reverse cycle - kind.age..@now + 1 {
    var hours = List<Int>()
    for valid in cycle + kind.first..=cycle + 18 by 6 { hours.push(valid - run) }
    if hours[0] < 6 { continue }

    members = [0, 1, 2, 3].filter(member => {
      hours.all(hour => @whole.has(File { run, member, hour }))
        and (kind is :frost or @files_of_rain(cycle, run, member) == hours.size)
    })

    if members.size >= kind.minimum { return (Choice { run, members, hours }, too_thin) }
    if members.size > 0 { too_thin.push("{name(run)} {members.size}") }
  }

  (none, too_thin)
}

// How many files have some of the rain that falls in the 18 hours after the cycle. A total has to
// use them all.
fn Model.files_of_rain(self, cycle: Int, run: Int, member: Int) -> Int {
  @present.count(file => {
    file.run == run and file.member == member and cycle < run + file.hour <= cycle + 18
  })
}

fn Model.reason(self, kind: Kind, cycle: Int, chosen: Choice, used: (Int, Int)?) -> Text? {
  (run, size) = used else {
    if chosen.run >= cycle { return "enough_members" }
    return if @now >= cycle + kind.delay { "older_run" } else { none }
  }

  if chosen.run > run { return "newer_run" }
  gain = chosen.members.size - size
  is_fuller = gain >= kind.gain or (gain > 0 and chosen.members.size == 4)
  if chosen.run == run and is_fuller { "fuller_set" } else { none }
}

fn Model.sources(self, chosen: Choice) -> List<Text> {
  var listed = List<Text>()
  for member in chosen.members {
    for hour in chosen.hours {
      file = File { run: chosen.run, member, hour }
      text = file.contents(@whole[file])
      listed.push("in/{file.path()} {text.size} {codec.hex(sha256.sha256(text))}")
    }
  }

  listed
}

fn Model.value(self, kind: Kind, chosen: Choice, point: Int) -> Int {
  by_member = chosen.members.map(member => chosen.hours.map(hour => {
    file = File { run: chosen.run, member, hour }
    file.value(kind, @whole[file], point)
  }))

  match kind {
    :rain => by_member.sum(values => values.sum()) / by_member.size
    :frost => by_member.filter_map(values => values.min()).max() else panic("it has a member")
  }
}
