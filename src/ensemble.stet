// Lines up the members of a run whose files have all arrived, and says what keeps the others out.
import file_details
import io
import ./gaps { Gap }
import ./inspections { Inspections, Stamp }
import ./lineups { Lineup, Member, Source }
import ./products { Config }
import ./runs { FileId, Hour, RunTime, file_name, member_folder }

// A member that has all of its files, though they may not be whole.
data Candidate { number: Size, files: List<(FileId, Stamp)> }

spec fn is_for(candidate: Candidate, run: RunTime, hours: [Hour]) -> Bool {
  candidate.files.size == hours.size and every at, hour in hours {
    candidate.files[at].0 == FileId { run, member: candidate.number, hour }
  }
}

// A member needs a file with the field for each of `hours`, and mustn't have one for any of
// `between`.
pub fn line_up(
  edit inspected: Inspections,
  folder: io.Folder,
  run: RunTime,
  hours: [Hour],
  between: [Hour],
  field: Str,
  config: Config,
  edit gaps: List<Gap>,
) -> Lineup {
  claim if succeeds { result.run == run and result.hours == hours }

  // A member counts only if it belongs to the ensemble and each of its files has arrived.
  claim if succeeds {
    every member in result.members {
      member.number < config.members
        and every source in member.sources { inspected.arrived(source.id, field) == source }
    }
  }

  // Nor does it count unless its folder was found to have no file between the steps.
  claim if succeeds {
    every member in result.members { is_clear(run, member.number, between) }
  }

  // It's left out only if it may have one, or one of its files couldn't be found, is too large or
  // hasn't arrived.
  claim if succeeds {
    every number in 0..config.members {
      (any member in result.members { member.number == number })
        or was_passed_over(number, config.max_file_bytes)
        or any hour in hours {
          inspected.arrived(FileId { run, member: number, hour }, field) is none
        }
    }
  }

  // No file is judged by its inspection until that's been brought up to date.
  claim before as_member(_, candidate, _, _) {
    last Inspections.refresh(_, _, files, _) returned _
      and every found in candidate.files { files.has(found) }
  }

  candidates = find_candidates(folder, run, hours, between, config, edit gaps)
  inspected.refresh(folder, candidates.flat_map(candidate => candidate.files), config)

  var lineup = Lineup.new(run, hours)
  for at, candidate in candidates {
    invariant every done in candidates[..at] {
      (any member in lineup.members { member.number == done.number }) or any hour in hours {
        inspected.arrived(FileId { run, member: done.number, hour }, field) is none
      }
    }

    member = as_member(inspected, candidate, field, edit gaps) else continue
    if not lineup.admit(member) { panic("a whole file is the one that its name says") }
  }

  lineup
}

// Finds the members that are worth inspecting, by their files' names and sizes alone.
fn find_candidates(
  folder: io.Folder,
  run: RunTime,
  hours: [Hour],
  between: [Hour],
  config: Config,
  edit gaps: List<Gap>,
) -> List<Candidate> {
  claim every candidate in result {
    candidate.number < config.members
      and is_for(candidate, run, hours)
      and is_clear(run, candidate.number, between)
  }

  claim every number in 0..config.members {
    (any candidate in result { candidate.number == number })
      or was_passed_over(number, config.max_file_bytes)
  }

  var candidates = List<Candidate>()
  for number in 0..config.members {
    found: Candidate? = find_candidate(folder, run, number, hours) catch gap {
      gaps.push(gap)
      none
    }

    // This comes second, so that no file is missed that arrived before the needed ones.
    between_steps = find_files(folder, run, number, between) catch e {
      file = FileId { run, member: number, hour: hours[0] }
      if found is not none { gaps.push(Gap { file, problem: :unreadable(e.reason) }) }
      continue
    }

    for file in between_steps { gaps.push(Gap { file, problem: :between_steps }) }
    candidate = found else continue
    oversized = candidate.files.filter(((_, stamp)) => stamp.size > config.max_file_bytes)
    for (file, _) in oversized { gaps.push(Gap { file, problem: :too_large }) }
    if between_steps.is_empty() and oversized.is_empty() { candidates.push(candidate) }
  }

  candidates
}

fn find_candidate(folder: io.Folder, run: RunTime, number: Size, hours: [Hour]) -> Candidate {
  claim if succeeds { result.number == number and is_for(result, run, hours) }
  claim if fails {
    file_details.metadata_in failed _ or file_details.metadata_in returned none
  }

  var files = List<(FileId, Stamp)>()
  for hour in hours {
    file = FileId { run, member: number, hour }
    found = file_details.metadata_in(folder, file.path()) catch e {
      fail Gap { file, problem: :unreadable(e.reason) }
    }

    details = found else fail Gap { file, problem: :missing }
    files.push((file, Stamp { inode: details.inode, size: details.size, changed: details.changed }))
  }

  Candidate { number, files }
}

// Returns the files that a member has for any of these hours, whole or not.
fn find_files(folder: io.Folder, run: RunTime, member: Size, hours: [Hour]) -> List<FileId> {
  claim before io.Folder.list_names(_, path) { path == member_folder(run, member) }
  claim if succeeds {
    if hours.is_empty() {
      result.is_empty()
    } else {
      last io.Folder.list_names returned names
        and result.is_empty() == every hour in hours { not names.has(file_name(hour)) }
    }
  }

  if hours.is_empty() { return [] }
  names = folder.list_names(member_folder(run, member))
  hours.filter(hour => names.has(file_name(hour))).map(hour => FileId { run, member, hour })
}

spec fn is_clear(run: RunTime, member: Size, between: [Hour]) -> Bool {
  any find_files(_, of_run, of_member, hours) returned files {
    of_run == run and of_member == member and hours == between and files.is_empty()
  }
}

spec fn was_passed_over(number: Size, max_file_bytes: Int) -> Bool {
  find_candidate(number: number) failed _
    or (any find_candidate returned candidate {
      candidate.number == number and any found in candidate.files { found.1.size > max_file_bytes }
    })
    or find_files(member: number) failed _
    or any find_files(_, _, member, _) returned files { member == number and not files.is_empty() }
}

// This is none if any of the files can't be used. The first of those is added to `gaps`, and so is
// each file of only marks.
fn as_member(
  inspected: Inspections,
  candidate: Candidate,
  field: Str,
  edit gaps: List<Gap>,
) -> Member? {
  claim (result is none)
    == any found in candidate.files { inspected.arrived(found.0, field) is none }
  claim if result is some(member) {
    member.number == candidate.number
      and member.sources.size == candidate.files.size
      and every at, source in member.sources {
        inspected.arrived(candidate.files[at].0, field) == source
      }
  }

  var sources = List<Source>(), unusable = List<Gap>()
  for done, (file, _) in candidate.files {
    invariant if unusable.is_empty() {
      sources.size == done and every at, source in sources {
        inspected.arrived(candidate.files[at].0, field) == source
      }
    }

    if inspected.why_left_out(file) is some(problem) { unusable.push(Gap { file, problem }) }
    sources.push(inspected.latest[file].verdict.source_of(field)) catch problem {
      unusable.push(Gap { file, problem })
    }
  }

  if unusable.is_empty() { return Member { number: candidate.number, sources } }
  for at, gap in take unusable {
    if at == 0 or gap.problem is :only_marks { gaps.push(gap) }
  }

  none
}

// A member's folder that's numbered too high to count.
pub data ExtraMember { run: RunTime, name: Text }

pub ExtraMember is Shown {
  fn text(self) -> Text {
    "{@run}/{@name} is an extra member, and doesn't count: members are numbered from 0"
  }
}

// A run that can't be read shows in its members' gaps, so here that's the same as having none.
pub fn lowest_extra_member(folder: io.Folder, run: RunTime, members: Int) -> ExtraMember? {
  names = folder.list_names("{run}") catch _ { return none }
  extras = names.filter(name => runs.is_member_from(name, members))
  for name in extras.sorted_by(each_name => (each_name.size, each_name[..])) {
    found = folder.stat("{run}/{name}") catch _ { none }
    if found?.kind == :folder { return ExtraMember { run, name } }
  }

  none
}
