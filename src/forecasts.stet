// A forecast file's format. The first line says which file it is, and the last that it's whole.
//
//     run 2027010800 member 3 hour 24
//     field rain
//     0 1.5 0
//     2 0 0.25
//     end
import siphash
import ./runs { FileId, Hour, RunTime }

// Values are exact, so that 0.1 mm and then 0.2 mm don't add up to more than 0.3 mm.
pub type Amount = Decimal(6)

// One value in a file. The range shuts out fill values such as 9.999e20.
pub type Reading = Amount where -1_000_000_000 <= it <= 1_000_000_000

// The name of a field or a product.
pub type Name = Text where is_name(it), "must be letters, digits, - and _"

fn is_name(text: Str) -> Bool {
  not text.is_empty() and text.bytes.all(c => c.is_letter() or c.is_digit() or c is '-' | '_')
}

pub type Count = Int where it >= 1
pub data Grid { columns: Count, rows: Count }

pub type Flaw =
  | no_end
  | not_text
  | bad_header
  | bad_field(line: Int)
  | bad_row(line: Int)
  | bad_value(line: Int)

pub Flaw is Shown {
  fn text(self) -> Text {
    match self {
      :no_end => "has no end line"
      :not_text => "isn't text"
      :bad_header => "doesn't begin with its run, member and hour"
      :bad_field(line) => "should start a new field at line {line}"
      :bad_row(line) => "doesn't fit the grid at line {line}"
      :bad_value(line) => "has a bad value at line {line}"
    }
  }
}

// A file whose fields each have a heading and enough rows. The numbers are only read when they're
// asked for. A file can have any number of lines, words or fields, so nothing is kept for each.
pub type Forecast { pub readonly id: FileId, grid: Grid, text: Str }

pub fn has_end(tail: [u8]) -> Bool { tail.trim_end().ends_with("\nend") }

pub fn Forecast.parse(contents: [u8], grid: Grid) -> Forecast {
  if not has_end(contents) { fail Flaw.no_end }
  text = (contents.utf8() else fail Flaw.not_text).trim_prefix("\u{feff}").trim_end()
  id = parse_header(line_at(text, 0)) else fail Flaw.bad_header

  var at = next_line(text, 0)
  while not is_end(text, at) {
    if not is_heading(line_at(text, at)) { fail Flaw.bad_field(line_number(text, at)) }
    at = next_line(text, at)
    for _ in 0..grid.rows {
      if is_end(text, at) { fail Flaw.bad_row(line_number(text, at)) }
      at = next_line(text, at)
    }
  }

  forecast = Forecast { id, grid, text }
  if forecast.first_repeat() is some(heading) { fail Flaw.bad_field(line_number(text, heading)) }
  forecast
}

// A line is known by where it begins in the text.
fn line_at(text: Str, at: Size) -> Str { text[at..].cut('\n').0 }
fn next_line(text: Str, at: Size) -> Size { at + line_at(text, at).size + 1 }
fn is_end(text: Str, at: Size) -> Bool { at == text.size - "end".size }
fn line_number(text: Str, at: Size) -> Int { text[..at].count("\n") + 1 }

fn parse_header(line: Str) -> FileId? {
  if line.words().count() != 6 { return none }
  words = line.words().list()
  ["run", run, "member", member, "hour", hour] = words else return none
  FileId {
    run: try RunTime.parse(run),
    member: try Size.of(try member.parse_digits(10)),
    hour: try Hour.of(try hour.parse_digits(10)),
  }
}

fn is_heading(line: Str) -> Bool {
  line.words().count() == 2 and line.words().first() == "field" and is_name(name_at(line, 0))
}

fn name_at(text: Str, heading: Size) -> Str {
  line_at(text, heading).words().get(1) else panic("a heading has two words")
}

type Headings { text: Str, rows: Count, at: Size }

Headings is Iterator {
  fn next(edit self) -> Size? {
    if is_end(@text, @at) { return none }
    heading = @at
    for _ in 0..=@rows { @at = next_line(@text, @at) }
    heading
  }
}

fn Forecast.headings(self) -> Headings {
  Headings { text: @text, rows: @grid.rows, at: next_line(@text, 0) }
}

// Finds the first heading whose name has been used before. A Set of the names could take several
// times the file's size, so this hash table has only a short fingerprint for each.
fn Forecast.first_repeat(self) -> Size? {
  // The seed depends on every name, so that names can't be chosen to collide.
  var seed: u64 = 0, count = 0
  for heading in @headings() {
    seed = hash_name(seed, name_at(@text, heading))
    count += 1
  }

  var fingerprints = List.filled(2 * count, u32(0))
  for heading in @headings() {
    name = name_at(@text, heading)
    hash = hash_name(seed, name)
    fingerprint = u32.wrap(hash) | 1
    var slot = Int(hash >> 32) % fingerprints.size
    while fingerprints[slot] != 0 and fingerprints[slot] != fingerprint {
      slot = (slot + 1) % fingerprints.size
    }

    if fingerprints[slot] == fingerprint and @heading_of(name) != heading { return heading }
    fingerprints[slot] = fingerprint
  }

  none
}

fn hash_name(seed: u64, name: Str) -> u64 { siphash.siphash13([0; 16], seed, name) }

fn Forecast.heading_of(self, field: Str) -> Size? {
  @headings().first_where(heading => name_at(@text, heading) == field)
}

pub fn Forecast.has_field(self, field: Str) -> Bool { @heading_of(field) is not none }

// Fails unless every field fits the grid, and all of its values are good.
pub fn Forecast.check_values(self) {
  for heading in @headings() {
    @each_value(heading, _ => {})
  }
}

// Returns a field's values row by row, or none if the file doesn't have that field.
pub fn Forecast.values(self, field: Str) -> List<Reading>? {
  var values = List<Reading>()
  values.reserve(@grid.columns * @grid.rows)
  @each_value(try @heading_of(field), value => values.push(value))
  values
}

// Whether the file has this field, with this value at every point. It seldom reads past the first.
pub fn Forecast.has_only(self, field: Str, value: Reading) -> Bool {
  var at = @heading_of(field) else return false
  for _ in 0..@grid.rows {
    at = next_line(@text, at)
    if not line_at(@text, at).words().all(word => parse_reading(word) == value) { return false }
  }

  true
}

fn Forecast.each_value(self, heading: Size, use: fn(Reading)) {
  var at = next_line(@text, heading)
  for _ in 0..@grid.rows {
    row = line_at(@text, at)
    var columns = 0
    for word in row.words() {
      use(parse_reading(word) else fail Flaw.bad_value(line_number(@text, at)))
      columns += 1
    }

    if columns != @grid.columns { fail Flaw.bad_row(line_number(@text, at)) }
    at += row.size + 1
  }
}

// A Reading has at most 15 digits, so going by way of a float loses none of them.
fn parse_reading(word: Str) -> Reading? { nearest_reading(try word.to_float()) }

pub fn nearest_reading(number: F64) -> Reading? {
  millionths = try (number * 1e6).round().to_int()
  Reading.of(Amount.units(millionths))
}

// Writes values as a field's rows are written, with nan for a point that has none.
pub fn format_rows(values: [Amount?], grid: Grid) -> Text {
  var text = ""
  for at, value in values {
    match value {
      some(amount) => text.add(amount.text().without_trailing_zeros())
      none => text.add("nan")
    }

    text.push(if (at + 1) % grid.columns == 0 { '\n' } else { ' ' })
  }

  text
}
