// What the scenes in this folder share. They run the real main on a simulated machine.
import codec
import file_details
import json
import sha256
import sim
import server/scenarios {
  HostProcess, main_host, read_file, run_command, start_command, wait, write_file,
}
import ../main { with_config }
import ../samples { Settings, deliver_by, file_path, morning_settings, rain_file, today, yesterday }

pub const folders = "--config products.json --inbox in --out out"

pub fn with_tool(settings: Settings, scene: fn()) { with_config(settings.text(), scene) }

pub fn configure(settings: Settings) { write_file("products.json", settings.text()) }

// Starts at a point where yesterday's edition has been dealt with.
pub fn on_a_quiet_morning(scene: fn()) {
  with_tool(morning_settings, () => {
    expect once() == "rain {yesterday}: issue 1: UNAVAILABLE, since no run has enough members\n"
    scene()
  })
}

pub fn with_small_run(scene: fn()) {
  with_tool(Settings {}, () => {
    for member, amount in ["1", "2", "6"] { deliver_rain(member, [12, 18], amount) }
    scene()
  })
}

// `rows` has each member's row at hours 6 and 12.
pub fn with_rows(settings: Settings, rows: [(Str, Str)], scene: fn()) {
  with_tool(settings, () => {
    for member, (earlier, later) in rows {
      deliver_rain(member, [6], earlier)
      deliver_rain(member, [12], later)
    }

    scene()
  })
}

pub fn deliver(run: Str, members: [Int], hours: [Int] = [6, 12, 18]) {
  deliver_by((path, text) => write_file(path, text), run, members, hours)
}

pub fn deliver_rain(member: Int, hours: [Int], amount: Str, run: Str = today) {
  for hour in hours {
    write_file(file_path(run, member, hour), rain_file(run, member, hour, amount))
  }
}

// Makes one pass, and returns what it logged.
pub fn once() -> Text {
  result = run_command("once {folders}")
  expect result.exit_code == 0
  result.stderr
}

// Runs the command, which has to refuse to start, with these words in its message.
pub fn expect_refusal(command: Str, words: Str) {
  result = run_command("{command} {folders}")
  expect result.exit_code == 2 and result.stdout == "" and result.stderr.contains(words)
}

pub fn start_watcher() -> HostProcess {
  process = start_command("watch {folders}")
  wait(1s)
  process
}

// Runs `pass`, and pauses it for `interrupt` just before one of its file operations. The test is
// run once for each of the first `limit`. The second result is none if `pass` ended before that
// one.
pub fn at_any_point<A, B>(
  limit: Int,
  pass: concurrent fn() -> A,
  interrupt: concurrent fn() -> B,
) -> (A, B?) {
  operation = each(1..=limit)
  results = sim.pause_at_file_operation(operation, 1m, pass, _ => interrupt())
  if operation == limit { expect results.1 is none }  // So no operation was left out.
  results
}

pub fn cut_power() {
  main_host().power_loss()
  main_host().start()
}

pub fn values(number: Int) -> Text? {
  read_file("out/rain/{today}/{number.zero_pad(3)}/values.txt")
}

pub fn record(number: Int) -> Text? {
  read_file("out/rain/{today}/{number.zero_pad(3)}/issue.json")
}

pub fn members(number: Int) -> List<Int> {
  json.parse(record(number) else "").at("outcome").at("members").decode<List<Int>>()
}

// Where a product's link leads.
pub fn latest(product: Str = "rain") -> Text {
  main_host().run_function(() => file_details.link_target("out/{product}/latest").utf8_lossy())
}

// Each issue's run, its members and its second value, which is the sum of the hours that it used.
pub fn published() -> List<Text> {
  var found = List<Text>()
  while record(found.size + 1) is some(text) {
    issue = json.parse(text)
    outcome = issue.at("outcome")
    found.push(
      if values(found.size + 1) is some(rows) {
        members = outcome.at("members").decode<List<Int>>()
        "{outcome.at("run").text()} {members} {rows.words().list()[1]}"
      } else {
        "{outcome.at("status").text()}"
      }
    )
  }

  found
}

// The path, size and digest of each source that an issue lists.
pub fn sources(number: Int) -> List<Text> { sources_in(record(number) else "") }

pub fn sources_in(record_text: Str) -> List<Text> {
  issue = json.parse(record_text)
  var listed = List<Text>()
  for source in issue.at("outcome").at("sources").items() {
    size = source.at("size").decode<Int>()
    listed.push("in/{source.at("path").text()} {size} {source.at("sha256").text()}")
  }

  listed
}

// The same, for these files as they are in the inbox.
pub fn files_now(run: Str, members: [Int], hours: [Int] = [6, 12, 18]) -> List<Text> {
  var found = List<Text>()
  for member in members {
    for hour in hours {
      path = file_path(run, member, hour)
      text = read_file(path) else panic("it was delivered")
      found.push("{path} {text.size} {codec.hex(sha256.sha256(text))}")
    }
  }

  found
}
