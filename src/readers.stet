// Reads the inbox's forecast files, and never waits for another program's lease on one.
import io
import sha256
import ./forecasts { Amount, Forecast, Reading }
import ./gaps { Gap }
import ./leases
import ./lineups { Member, Source }
import ./products { Config }
import ./runs { FileId }
import ./totals

pub data Reader { inbox: Path, config: Config }

// Reads a field that a survey found, with none in place of each mark. It fails unless the file
// still has the very same contents.
pub fn Reader.read_field(self, source: Source, field: Str) -> List<Reading?> {
  claim if succeeds {
    last io.File.read_all returned contents
      and sha256.sha256(contents) == source.sha256
      and Forecast.parse(contents, @config.grid).values(field) is some(numbers)
      and result.size == numbers.size
      and every point, number in numbers {
        if number == @config.mark() { result[point] is none } else { result[point] == number }
      }
  }

  file = source.id
  found = read_unless_grown(open(io.Folder.open_to_read(@inbox), file), source.size) catch e {
    fail Gap { file, problem: :unreadable(e.reason) }
  }

  contents = found else fail Gap { file, problem: :being_written }
  if sha256.sha256(contents) != source.sha256 { fail Gap { file, problem: :being_written } }
  values = Forecast.parse(contents, @config.grid).values(field) catch _ { none }
  readings = values else panic("the survey read this field from the same bytes")
  mark = @config.mark()
  readings.map(reading => if reading == mark { none } else { some(reading) })
}

// Reads how much a running total changed at each point, over a period. The member has a file for
// the period's end, after one for its beginning unless that's the run's start. A point has no
// change if either file has a mark there.
pub fn Reader.read_changes(self, member: Member, field: Str) -> List<Amount?> {
  claim if succeeds {
    last Reader.read_field(_, end, name) returned later
      and member.sources.last() == end
      and name == field
      and result.size == later.size
      and if member.sources.size == 1 {
        every point, total in later { result[point] == total }
      } else {
        any Reader.read_field(_, begin, _) returned earlier {
          begin == member.sources[0] and every point, total in later {
            point < earlier.size and match (earlier[point], total) {
              (some(start), some(finish)) => result[point] == finish - start
              else => result[point] is none
            }
          }
        }
      }
  }

  var changes = List<Amount?>()
  changes.reserve(@config.grid.columns * @config.grid.rows)
  match member.sources {
    [end] => for total in @read_field(end, field) { changes.push(total) }
    [begin, end] => {
      earlier = @read_field(begin, field)
      for point, total in @read_field(end, field) {
        changes.push(totals.change_between(earlier[point], total))
      }
    }
    else => panic("a period has two ends")
  }

  changes
}

pub fn open(folder: io.Folder, file: FileId) -> io.File {
  leases.without_waiting(() => folder.open(file.path()))
}

// Where Linux can't tell, as on NFS, the contents alone decide.
pub fn has_writer(folder: io.Folder, file: FileId) -> Bool {
  leases.without_waiting(() => folder.is_open_for_writing(file.path())) == true
}

pub fn read_unless_grown(file: io.File, size: Int) -> List<u8>? {
  file.read_all(size) catch io.Error { reason: :too_large, .. } { none }
}
