// The folder that forecast files arrive in. This module finds out which of them have fully arrived.
import file_details
import io
import ./editions { Edition }
import ./falls { Comparisons }
import ./gaps { Gap }
import ./held_files { HeldFiles }
import ./inspections { Inspections, Stamp }
import ./lineups { Lineup, Member, Source }
import ./products { Config }
import ./readers { Reader }
import ./runs { FileId, Hour, RunTime, file_name, member_folder }

// A member's folder that's numbered too high to count.
pub data ExtraMember { run: RunTime, name: Text }

pub ExtraMember is Shown {
  fn text(self) -> Text {
    "{@run}/{@name} is an extra member, and doesn't count: members are numbered from 0"
  }
}

// What the runs have for an edition, newest first.
pub data Survey {
  lineups: List<Lineup> = [],
  gaps: List<Gap> = [],
  extra_members: List<ExtraMember> = [],
}

pub type Inbox {
  pub readonly reader: Reader,
  inspected: Inspections = Inspections.new(),
  compared: Comparisons = Comparisons.new(),
  held: HeldFiles = HeldFiles.new(),
}

pub fn Inbox.new(path: Path, take config: Config) -> Inbox {
  Inbox { reader: Reader { inbox: path, config } }
}

// Finds what the runs have for an edition, once the holders of any files have had time to let go.
pub fn Inbox.survey(edit self, edition: Edition, now: Moment) -> Survey {
  claim if succeeds {
    last Inbox.search(_, edition, now) returned found and result == found
  }

  claim if fails { Inbox.search(_, edition, now) failed _ }

  loop {
    survey = @search(edition, now)
    if not @held.should_wait(@inspected) { return survey }

    // A search asks for each held file that it meets. So one wait serves every edition, and files
    // that stay held can't use up the time of those that would be let go.
    for product in copy @reader.config.products {
      for other in editions.open_at(product, now) {
        _ = @search(other, now) catch _ { continue }
      }
    }

    @held.wait(@reader.inbox, edit @inspected)
  }
}

// Looks at the runs that the edition can use, as far back as the first with enough members, since
// no older one could be chosen. A run that's dated after `now` is passed over.
fn Inbox.search(edit self, edition: Edition, now: Moment) -> Survey {
  spec config = old @reader.config

  // Each run is asked for the product's field, at the hours that stand for the edition's times.
  claim before Inbox.line_up(_, _, run, hours, _, field, _) {
    edition.is_covered_by(run, hours, config) and field == edition.product.field
  }

  // Any other hour with rain for its total is looked out for, and no more than those.
  claim before Inbox.line_up(_, _, run, hours, between, _, _) {
    every hour: Hour {
      between.has(hour) == (edition.is_in_total(run, hour, config) and not hours.has(hour))
    }
  }

  claim if succeeds {
    every lineup in result.lineups {
      is_fit(lineup, edition, config, now)
        and any Inbox.count_members returned made { made == lineup }
    }
  }

  // No run in the inbox is missed, unless a newer one has enough members.
  claim before io.Folder.open_to_read(path) { path == (old self).reader.inbox }
  claim if fails {
    io.Folder.open_to_read failed _ or io.Folder.list_names failed _ or Inbox.line_up failed _
  }

  claim if succeeds {
    any io.Folder.list_names(_, below) returned names {
      below == "" and every name in names {
        if RunTime.parse(name) is some(run)
            and edition.can_use(run, config)
            and run.moment() <= now {
          is_accounted_for(run, result.lineups, edition)
        }
      }
    }
  }

  folder = io.Folder.open_to_read(@reader.inbox)
  oldest_first = folder.list_names().filter_map(name => RunTime.parse(name)).sorted()
  var survey = Survey {}
  for at, run in reverse oldest_first {
    invariant every done in oldest_first[at..] {
      if edition.can_use(done, config) and done.moment() <= now {
        any lineup in survey.lineups { lineup.run == done }
      }
    }

    if run.moment() > now { continue }
    hours = edition.hours_from(run, @reader.config) else continue
    between = edition.hours_between_steps(run, hours, @reader.config)
    lineup = @count_members(folder, run, hours, between, edition.product.field, edit survey.gaps)
    has_enough = lineup.members.size >= edition.product.min_members
    survey.lineups.push(lineup)
    if lowest_extra_member(folder, run, @reader.config.members) is some(extra) {
      survey.extra_members.push(extra)
    }

    if has_enough { break }
  }

  survey
}

// A run that can't be read shows in its members' gaps, so here that's the same as having none.
fn lowest_extra_member(folder: io.Folder, run: RunTime, members: Int) -> ExtraMember? {
  names = folder.list_names("{run}") catch _ { return none }
  extras = names.filter(name => runs.is_member_from(name, members))
  for name in extras.sorted_by(each_name => (each_name.size, each_name[..])) {
    found = folder.stat("{run}/{name}") catch _ { none }
    if found?.kind == :folder { return ExtraMember { run, name } }
  }

  none
}

// Whether the edition may be made from this lineup at this time, if it has enough members.
pub spec fn is_fit(lineup: Lineup, edition: Edition, config: Config, now: Moment) -> Bool {
  edition.can_use(lineup.run, config)
    and lineup.run.moment() <= now
    and edition.is_covered_by(lineup.run, lineup.hours, config)
}

pub spec fn is_accounted_for(run: RunTime, lineups: [Lineup], edition: Edition) -> Bool {
  any lineup in lineups {
    lineup.run == run or (lineup.run > run and lineup.members.size >= edition.product.min_members)
  }
}

// Call this when a file's values couldn't be read as they were surveyed, and then survey again. If
// the file was held, this opens every file that has been inspected.
pub fn Inbox.prepare_to_retry(edit self, gap: Gap) {
  @inspected.retry_once(gap)
  if held_files.is_held(gap.problem) {
    @held.open_all_inspected(@reader.inbox, gap.file, edit @inspected)
  }
}

// Ends a pass over the products, and forgets the files that none of them needed.
pub fn Inbox.end_pass(edit self) {
  @held = HeldFiles.new()
  @inspected.end_pass()
  @compared.end_pass(edit @inspected, @reader.config)
}

// Lines up the members whose files have arrived, less any whose running total falls.
fn Inbox.count_members(
  edit self,
  folder: io.Folder,
  run: RunTime,
  hours: [Hour],
  between: [Hour],
  field: Str,
  edit gaps: List<Gap>,
) -> Lineup {
  claim if fails { Inbox.line_up failed _ }
  claim if succeeds { result.run == run and result.hours == hours }
  claim if succeeds {
    last Inbox.line_up returned arrived
      and if @reader.config.running_totals.get(field) is some(tolerance) {
        last Comparisons.compare(_, _, arrived.members, field) returned _
          and @compared.lacks_just_falls(result, arrived, field, tolerance)
      } else {
        result == arrived
      }
  }

  // This repeats only if a file changes while it's in use, and at most twice for each file.
  loop {
    var found = List<Gap>()
    var lineup = @line_up(folder, run, hours, between, field, edit found)
    if @reader.config.running_totals.get(field) is some(tolerance) {
      @compared.compare(@reader, lineup.members, field) catch gap {
        @prepare_to_retry(gap)
        continue
      }

      lineup = @compared.without_falls(lineup, field, tolerance, edit found)
    }

    gaps.append(found)
    return lineup
  }
}

// A member that has all of its files, though they may not be whole.
data Candidate { number: Size, files: List<(FileId, Stamp)> }

spec fn is_for(candidate: Candidate, run: RunTime, hours: [Hour]) -> Bool {
  candidate.files.size == hours.size and every at, hour in hours {
    candidate.files[at].0 == FileId { run, member: candidate.number, hour }
  }
}

fn Inbox.line_up(
  edit self,
  folder: io.Folder,
  run: RunTime,
  hours: [Hour],
  between: [Hour],
  field: Str,
  edit gaps: List<Gap>,
) -> Lineup {
  claim if succeeds { result.run == run and result.hours == hours }

  // A member counts only if it belongs to the ensemble and each of its files has arrived.
  claim if succeeds {
    every member in result.members {
      member.number < @reader.config.members
        and every source in member.sources { @inspected.arrived(source.id, field) == source }
    }
  }

  // Nor does it count unless its folder was found to have no file between the steps.
  claim if succeeds {
    every member in result.members { is_clear(run, member.number, between) }
  }

  // It's left out only if it may have one, or one of its files couldn't be found, is too large or
  // hasn't arrived.
  claim if succeeds {
    every number in 0..@reader.config.members {
      (any member in result.members { member.number == number })
        or was_passed_over(number, @reader.config.max_file_bytes)
        or any hour in hours {
          @inspected.arrived(FileId { run, member: number, hour }, field) is none
        }
    }
  }

  // No file is judged by its inspection until that's been brought up to date.
  claim before Inbox.as_member(_, candidate, _, _) {
    last Inspections.refresh(_, _, files, _) returned _
      and every found in candidate.files { files.has(found) }
  }

  var candidates = List<Candidate>()
  for number in 0..@reader.config.members {
    invariant every candidate in candidates {
      candidate.number < number
        and is_for(candidate, run, hours)
        and is_clear(run, candidate.number, between)
    }

    invariant every done in 0..number {
      (any candidate in candidates { candidate.number == done })
        or was_passed_over(done, @reader.config.max_file_bytes)
    }

    found: Candidate? = find_candidate(folder, run, number, hours) catch gap {
      gaps.push(gap)
      none
    }

    // This comes second, so that no file is missed that arrived before the needed ones.
    between_steps = find_files(folder, run, number, between) catch e {
      file = FileId { run, member: number, hour: hours[0] }
      if found is not none { gaps.push(Gap { file, problem: :unreadable(e.reason) }) }
      continue
    }

    for file in between_steps { gaps.push(Gap { file, problem: :between_steps }) }
    candidate = found else continue
    oversized = candidate.files.filter(((_, stamp)) => stamp.size > @reader.config.max_file_bytes)
    for (file, _) in oversized { gaps.push(Gap { file, problem: :too_large }) }
    if between_steps.is_empty() and oversized.is_empty() { candidates.push(candidate) }
  }

  @inspected.refresh(folder, candidates.flat_map(candidate => candidate.files), @reader.config)

  var lineup = Lineup.new(run, hours)
  for at, candidate in candidates {
    invariant every done in candidates[..at] {
      (any member in lineup.members { member.number == done.number }) or any hour in hours {
        @inspected.arrived(FileId { run, member: done.number, hour }, field) is none
      }
    }

    member = @as_member(candidate, field, edit gaps) else continue
    if not lineup.admit(member) { panic("a whole file is the one that its name says") }
  }

  lineup
}

fn find_candidate(folder: io.Folder, run: RunTime, number: Size, hours: [Hour]) -> Candidate {
  claim if succeeds { result.number == number and is_for(result, run, hours) }
  claim if fails {
    file_details.metadata_in failed _ or file_details.metadata_in returned none
  }

  var files = List<(FileId, Stamp)>()
  for hour in hours {
    file = FileId { run, member: number, hour }
    found = file_details.metadata_in(folder, file.path()) catch e {
      fail Gap { file, problem: :unreadable(e.reason) }
    }

    details = found else fail Gap { file, problem: :missing }
    files.push((file, Stamp { inode: details.inode, size: details.size, changed: details.changed }))
  }

  Candidate { number, files }
}

// Returns the files that a member has for any of these hours, whole or not.
fn find_files(folder: io.Folder, run: RunTime, member: Size, hours: [Hour]) -> List<FileId> {
  claim before io.Folder.list_names(_, path) { path == member_folder(run, member) }
  claim if succeeds {
    if hours.is_empty() {
      result.is_empty()
    } else {
      last io.Folder.list_names returned names
        and result.is_empty() == every hour in hours { not names.has(file_name(hour)) }
    }
  }

  if hours.is_empty() { return [] }
  names = folder.list_names(member_folder(run, member))
  hours.filter(hour => names.has(file_name(hour))).map(hour => FileId { run, member, hour })
}

spec fn is_clear(run: RunTime, member: Size, between: [Hour]) -> Bool {
  any find_files(_, of_run, of_member, hours) returned files {
    of_run == run and of_member == member and hours == between and files.is_empty()
  }
}

spec fn was_passed_over(number: Size, max_file_bytes: Int) -> Bool {
  find_candidate(number: number) failed _
    or (any find_candidate returned candidate {
      candidate.number == number and any found in candidate.files { found.1.size > max_file_bytes }
    })
    or find_files(member: number) failed _
    or any find_files(_, _, member, _) returned files { member == number and not files.is_empty() }
}

// This is none if any of the files can't be used. The first of those is added to `gaps`, and so is
// each file of only marks.
fn Inbox.as_member(self, candidate: Candidate, field: Str, edit gaps: List<Gap>) -> Member? {
  claim (result is none)
    == any found in candidate.files { @inspected.arrived(found.0, field) is none }
  claim if result is some(member) {
    member.number == candidate.number
      and member.sources.size == candidate.files.size
      and every at, source in member.sources {
        @inspected.arrived(candidate.files[at].0, field) == source
      }
  }

  var sources = List<Source>(), unusable = List<Gap>()
  for done, (file, _) in candidate.files {
    invariant if unusable.is_empty() {
      sources.size == done and every at, source in sources {
        @inspected.arrived(candidate.files[at].0, field) == source
      }
    }

    if @inspected.why_left_out(file) is some(problem) { unusable.push(Gap { file, problem }) }
    sources.push(@inspected.latest[file].verdict.source_of(field)) catch problem {
      unusable.push(Gap { file, problem })
    }
  }

  if unusable.is_empty() { return Member { number: candidate.number, sources } }
  for at, gap in take unusable {
    if at == 0 or gap.problem is :only_marks { gaps.push(gap) }
  }

  none
}
