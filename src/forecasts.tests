import tasks

const grid = Grid { columns: 2, rows: 2 }
const sample = """
  run 2027010800 member 3 hour 24
  field rain
  0 1.5
  2e-3 0.0000004
  field cold
  -1 -2
  -3 -1000000000
  end
  """

fn Forecast.fields(self) -> List<Text> { @headings().map(heading => copy name_at(@text, heading)) }

fn read_all(contents: [u8]) -> List<List<Reading>> {
  forecast = Forecast.parse(contents, grid)
  forecast.check_values()
  forecast.fields().filter_map(field => forecast.values(field))
}

test "a file gives its identity and its fields" {
  prefix = each("", "\u{feff}")
  text = "{prefix}{sample}\n".replace("\n", each("\n", "\r\n"))
  forecast = Forecast.parse(text, grid)
  expect forecast.id.path() == "2027010800/m03/f024.txt"
  expect forecast.fields() == ["rain", "cold"]
  expect forecast.values("wind") is none
  expect read_all(text) == [[0, 1.5, 0.002, 0], [-1, -2, -3, -1_000_000_000]]
}

test "a field has only one value just when that's at each of its points" {
  words = List.filled_by(4, _ => each("-9", "-9.0000004", "-9.000001"))
  rain = "{words[0]} {words[1]}\n{words[2]} {words[3]}"
  text = sample.replace("0 1.5\n2e-3 0.0000004", rain).replace("\n", each("\n", "\r\n"))
  forecast = Forecast.parse(text, grid)
  expect forecast.has_only("rain", -9) == not words.has("-9.000001")
  expect not forecast.has_only(each("cold", "wind"), -9)
}

test "a file that's cut short anywhere isn't whole" {
  for size in 0..sample.size { expect read_all(sample.bytes[..size]) fails :no_end }
}

test "a file with a hole, as a download in several parts leaves, isn't whole" {
  for at in 0..sample.size {
    var holed = copy sample.bytes
    holed[at] = 0
    expect read_all(holed) fails _
  }
}

test "damage is reported with its line" {
  expect read_all(sample.replace("member 3", "member -3")) fails :bad_header
  expect read_all(sample.replace("cold", "rain")) fails :bad_field(5)
  expect read_all(sample.replace("0 1.5", "0 1.5\n7 7")) fails :bad_field(5)
  expect read_all(sample.replace("0 1.5", "0 1.5 7")) fails :bad_row(3)
  expect read_all(sample.replace("0 1.5", "0")) fails :bad_row(3)
  expect read_all(sample.replace("-1 -2\n", "")) fails :bad_row(7)
  expect read_all(sample.bytes.replace("rain", [0xff])) fails :not_text
  for value in ["nan", "inf", "9.999e20", "1000000000.000001", "1,5"] {
    expect read_all(sample.replace("1.5", value)) fails :bad_value(3)
  }
}

test "a repeated name is reported where it first comes again" (names: List<u8>) {
  fields = names.map(name => "field f{name}\n0 0\n0 0\n")
  text = "run 2027010800 member 0 hour 0\n{fields.join("")}end\n"
  for at, name in names {
    if names[..at].has(name) {
      expect read_all(text) fails :bad_field(line) and line == 2 + 3 * at
      return
    }
  }

  expect Forecast.parse(text, grid).fields() == names.map(name => "f{name}")
}

test "9999 and -9999 are real values" {
  expect read_all(sample.replace("0 1.5", "9999 -9999"))[0] == [9999, -9999, 0.002, 0]
}

test "values read back exactly" (a: Reading, b: Reading, c: Reading, d: Reading) {
  rows = format_rows([a, b, c, d], grid)
  expect read_all("run 2027010800 member 0 hour 0\nfield x\n{rows}end\n") == [[a, b, c, d]]
}

expect format_rows([100, 0, -0.5, 0.000001], grid) == "100 0\n-0.5 0.000001\n"
expect format_rows([none, 1, 0, none], grid) == "nan 1\n0 nan\n"

// Checks a file as the inbox does.
fn is_sound(contents: [u8]) -> Bool {
  Forecast.parse(contents, grid).check_values() catch _ { return false }
  true
}

// The same, in no more spare memory than the file's own size.
fn is_sound_in_little_memory(contents: [u8]) -> Bool {
  tasks.isolated(limits: tasks.Limits { memory: contents.size }, () => is_sound(contents))
}

test "millions of empty lines take no memory" {
  text = "run 2027010800 member 3 hour 24\nfield rain\n{"\n".repeat(2_000_000)}end\n"
  expect not is_sound_in_little_memory(text)
}

// Each # is numbered, so that names differ. Some of these files are sound, which mustn't cost more.
test "a flood of any text, at any place in a file, is checked in little memory" {
  set_time_limit(120s)
  piece = each("\n", " ", "x", " 0", " x", "0\n", "0 0\n", "field a\n\n\n", "field a#\n0 0\n0 0\n")
  var flood = ""
  while flood.size < 100_000 { flood.add(piece.replace("#", "{flood.size}")) }
  for at in 0..=sample.size {
    text = "{sample[..at]}{flood}{sample[at..]}"
    expect is_sound_in_little_memory(text) == is_sound(text)
  }
}
