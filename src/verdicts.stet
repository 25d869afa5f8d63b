// Judges whether one forecast file has fully arrived.
import io
import sha256
import ./forecasts { Flaw, Forecast }
import ./gaps { Problem }
import ./lineups { Source }
import ./products { Config }
import ./readers { has_writer, open, read_unless_grown }
import ./runs { FileId }

// A file can have any number of fields, so `fields` has only those that a product is made from.
pub type Verdict = whole(Source, fields: Map<Text, Content>) | refused(Problem)

// What a field of a whole file has in it.
pub type Content = some_values | only_marks

// Whether the file is whole, and none of its fields has only marks.
pub fn Verdict.is_fully_usable(self) -> Bool {
  self is :whole(_, fields) and fields.all((_, content) => content is :some_values)
}

// Returns the file as a source for this field, or fails with the Problem that keeps it from being
// one.
pub fn Verdict.source_of(self, field: Str) -> Source {
  match self {
    :refused(problem) => fail problem
    :whole(source, fields) => match fields.get(field) {
      :some_values => source
      :only_marks => fail Problem.only_marks
      none => fail Problem.lacks_field(field)
    }
  }
}

// A larger file is searched for holes before it's loaded.
const large_file_bytes = 64 << 20

pub fn judge(folder: io.Folder, file: FileId, config: Config) -> Verdict {
  // A whole file had no writer, and its size and digest are those of the bytes that were checked.
  claim before io.Folder.open(_, path) { path == file.path() }
  claim if succeeds and result is :whole(source, _) {
    source.id == file
      and last io.Folder.is_open_for_writing(_, file.path()) returned is_open
      and is_open != true
      and last io.File.read_all returned contents
      and Forecast.parse(contents, config.grid).id == file
      and source.size == contents.size
      and source.sha256 == sha256.sha256(contents)
  }

  // A field is said to have only marks just when those bytes have only the configuration's mark in
  // it.
  claim if succeeds and result is :whole(_, fields) {
    last io.File.read_all returned contents and every field, content in fields {
      (content is :only_marks)
        == (config.mark() is some(mark)
          and Forecast.parse(contents, config.grid).has_only(field, mark))
    }
  }

  // The writer is asked about after the bytes were read, since a sender can begin at any time.
  claim after io.File.read_all returned _ { io.Folder.is_open_for_writing(_, file.path()) called }

  // Nothing above the limit is loaded, even if the file has grown since it was found.
  claim before io.File.read_all(_, max_bytes) { max_bytes <= config.max_file_bytes }
  claim if succeeds and result is :whole(source, _) { source.size <= config.max_file_bytes }

  if has_writer(folder, file) { return :refused(:being_written) }

  // An unfinished file may be huge, and may be looked at in every pass, so only its tail is read.
  opened = open(folder, file)
  size = opened.size()
  if size > config.max_file_bytes { return :refused(:too_large) }
  tail_size = min(size, 4096)
  tail = opened.read_exact(size - tail_size, tail_size) else return :refused(:being_written)
  if not forecasts.has_end(tail) { fail Flaw.no_end }

  // A write at a wrong offset can leave a hole that's larger than memory, and a hole reads as
  // zeros.
  if size > large_file_bytes {
    opened.read_with(chunk => if chunk.has(0) { fail Flaw.not_text })
  }

  contents = read_unless_grown(opened, size) else return :refused(:being_written)
  if has_writer(folder, file) { return :refused(:being_written) }

  forecast = Forecast.parse(contents, config.grid)
  if forecast.id != file { return :refused(:misfiled(forecast.id)) }
  forecast.check_values()
  source = Source { id: forecast.id, size: contents.size, sha256: sha256.sha256(contents) }
  :whole(source, product_fields(forecast, config))
}

fn product_fields(forecast: Forecast, config: Config) -> Map<Text, Content> {
  var fields = Map<Text, Content>()
  for product in config.products {
    if not forecast.has_field(product.field) { continue }
    has_only_marks = config.mark() is some(mark) and forecast.has_only(product.field, mark)
    fields[product.field] = if has_only_marks { :only_marks } else { :some_values }
  }

  fields
}
