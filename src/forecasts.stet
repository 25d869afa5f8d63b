// A forecast file's format. The first line says which file it is, and the last that it's whole.
//
//     run 2027010800 member 3 hour 24
//     field rain
//     0 1.5 0
//     2 0 0.25
//     end
import ./runs { FileId, Hour, RunTime }

// Values are exact, so that 0.1 mm and then 0.2 mm don't add up to more than 0.3 mm.
pub type Amount = Decimal(6)

// One value in a file. The range shuts out the usual marks for missing data, such as 9.999e20.
pub type Reading = Amount where -1_000_000_000 <= it <= 1_000_000_000

// The name of a field or a product.
pub type Name = Text where is_name(it), "must be letters, digits, - and _"

fn is_name(text: Str) -> Bool {
  not text.is_empty() and text.bytes.all(c => c.is_letter() or c.is_digit() or c is '-' | '_')
}

pub type Count = Int where it >= 1
pub data Grid { columns: Count, rows: Count }

pub type Flaw =
  | no_end
  | not_text
  | bad_header
  | bad_field(line: Int)
  | bad_row(line: Int)
  | bad_value(line: Int)

pub Flaw is Shown {
  fn text(self) -> Text {
    match self {
      :no_end => "has no end line"
      :not_text => "isn't text"
      :bad_header => "doesn't begin with its run, member and hour"
      :bad_field(line) => "should start a new field at line {line}"
      :bad_row(line) => "doesn't fit the grid at line {line}"
      :bad_value(line) => "has a bad value at line {line}"
    }
  }
}

// A file that's been cut into fields. The numbers are only read when they're asked for.
pub type Forecast {
  pub readonly id: FileId,
  grid: Grid,
  lines: List<Str>,
  first_rows: Map<Text, Size>,  // for each field, where its values begin in `lines`
}

pub fn has_end(tail: [u8]) -> Bool { tail.trim_end().ends_with("\nend") }

pub fn Forecast.parse(contents: [u8], grid: Grid) -> Forecast {
  if not has_end(contents) { fail Flaw.no_end }
  lines = (contents.utf8() else fail Flaw.not_text).trim_end().lines()
  id = parse_header(lines[0]) else fail Flaw.bad_header

  end = lines.size - 1
  var first_rows = Map<Text, Size>(), at = 1
  while at < end {
    words = lines[at].words().list()
    ["field", name] = words else fail Flaw.bad_field(at + 1)
    if not is_name(name) or first_rows.has(name) { fail Flaw.bad_field(at + 1) }
    at += 1
    if grid.rows > end - at { fail Flaw.bad_row(end + 1) }
    first_rows[name] = at
    at += grid.rows
  }

  Forecast { id, grid, lines, first_rows }
}

fn parse_header(line: Str) -> FileId? {
  words = line.words().list()
  ["run", run, "member", member, "hour", hour] = words else return none
  FileId {
    run: try RunTime.parse(run),
    member: try Size.of(try member.parse_digits(10)),
    hour: try Hour.of(try hour.parse_digits(10)),
  }
}

pub fn Forecast.fields(self) -> List<Text> { @first_rows.keys() }

// Returns a field's values row by row, or none if the file doesn't have that field.
pub fn Forecast.values(self, field: Str) -> List<Reading>? {
  first = try @first_rows.get(field)
  var values = List<Reading>()
  for at in first..first + @grid.rows {
    row_start = values.size
    for word in @lines[at].words() {
      values.push(parse_reading(word) else fail Flaw.bad_value(at + 1))
    }

    if values.size - row_start != @grid.columns { fail Flaw.bad_row(at + 1) }
  }

  values
}

// A Reading has at most 15 digits, so going by way of a float loses none of them.
fn parse_reading(word: Str) -> Reading? {
  millionths = try ((try word.to_float()) * 1e6).round().to_int()
  Reading.of(Amount.units(millionths))
}

// Writes values as a field's rows are written.
pub fn format_rows(values: [Amount], grid: Grid) -> Text {
  var text = ""
  for at, value in values {
    text.add(value.text().without_trailing_zeros())
    text.push(if (at + 1) % grid.columns == 0 { '\n' } else { ' ' })
  }

  text
}
