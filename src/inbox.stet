// The folder that forecast files arrive in. This module surveys its runs for an edition.
import io
import ./editions { Edition }
import ./ensemble { ExtraMember, line_up, lowest_extra_member }
import ./falls { Comparisons }
import ./gaps { Gap }
import ./held_files { HeldFiles }
import ./inspections { Inspections }
import ./lineups { Lineup }
import ./products { Config }
import ./readers { Reader }
import ./runs { Hour, RunTime }

// What the runs have for an edition, newest first.
pub data Survey {
  lineups: List<Lineup> = [],
  gaps: List<Gap> = [],
  extra_members: List<ExtraMember> = [],
}

pub type Inbox {
  pub readonly reader: Reader,
  inspected: Inspections = Inspections.new(),  // which files have fully arrived
  compared: Comparisons = Comparisons.new(),   // which running totals fall
  held: HeldFiles = HeldFiles.new(),           // which files other programs hold, in this pass
}

pub fn Inbox.new(path: Path, take config: Config) -> Inbox {
  Inbox { reader: Reader { inbox: path, config } }
}

// Finds what the runs have for an edition, once the holders of any files have had time to let go.
pub fn Inbox.survey(edit self, edition: Edition, now: Moment) -> Survey {
  claim if succeeds {
    last Inbox.search(_, edition, now) returned found and result == found
  }

  claim if fails { Inbox.search(_, edition, now) failed _ }

  loop {
    survey = @search(edition, now)
    if not @held.should_wait(@inspected) { return survey }

    // A search asks for each held file that it meets. So one wait serves every edition, and files
    // that stay held can't use up the time of those that would be let go.
    for product in copy @reader.config.products {
      for other in editions.open_at(product, now) {
        _ = @search(other, now) catch _ { continue }
      }
    }

    @held.wait(@reader.inbox, edit @inspected)
  }
}

// Looks at the runs that the edition can use, as far back as the first with enough members, since
// no older one could be chosen. A run that's dated after `now` is passed over.
fn Inbox.search(edit self, edition: Edition, now: Moment) -> Survey {
  spec config = old @reader.config

  // Each run is asked for the product's field, at the hours that stand for the edition's times.
  claim before line_up(_, _, run, hours, _, field, _, _) {
    edition.is_covered_by(run, hours, config) and field == edition.product.field
  }

  // Any other hour with rain for its total is looked out for, and no more than those.
  claim before line_up(_, _, run, hours, between, _, _, _) {
    every hour: Hour {
      between.has(hour) == (edition.is_in_total(run, hour, config) and not hours.has(hour))
    }
  }

  claim if succeeds {
    every lineup in result.lineups {
      is_fit(lineup, edition, config, now)
        and any Inbox.count_members returned made { made == lineup }
    }
  }

  // No run in the inbox is missed, unless a newer one has enough members.
  claim before io.Folder.open_to_read(path) { path == (old self).reader.inbox }
  claim if fails {
    io.Folder.open_to_read failed _ or io.Folder.list_names failed _ or line_up failed _
  }

  claim if succeeds {
    any io.Folder.list_names(_, below) returned names {
      below == "" and every name in names {
        if RunTime.parse(name) is some(run)
            and edition.can_use(run, config)
            and run.moment() <= now {
          is_accounted_for(run, result.lineups, edition)
        }
      }
    }
  }

  folder = io.Folder.open_to_read(@reader.inbox)
  oldest_first = folder.list_names().filter_map(name => RunTime.parse(name)).sorted()
  var survey = Survey {}
  for at, run in reverse oldest_first {
    invariant every done in oldest_first[at..] {
      if edition.can_use(done, config) and done.moment() <= now {
        any lineup in survey.lineups { lineup.run == done }
      }
    }

    if run.moment() > now { continue }
    hours = edition.hours_from(run, @reader.config) else continue
    between = edition.hours_between_steps(run, hours, @reader.config)
    lineup = @count_members(folder, run, hours, between, edition.product.field, edit survey.gaps)
    has_enough = lineup.members.size >= edition.product.min_members
    survey.lineups.push(lineup)
    if lowest_extra_member(folder, run, @reader.config.members) is some(extra) {
      survey.extra_members.push(extra)
    }

    if has_enough { break }
  }

  survey
}

// Whether the edition may be made from this lineup at this time, if it has enough members.
pub spec fn is_fit(lineup: Lineup, edition: Edition, config: Config, now: Moment) -> Bool {
  edition.can_use(lineup.run, config)
    and lineup.run.moment() <= now
    and edition.is_covered_by(lineup.run, lineup.hours, config)
}

pub spec fn is_accounted_for(run: RunTime, lineups: [Lineup], edition: Edition) -> Bool {
  any lineup in lineups {
    lineup.run == run or (lineup.run > run and lineup.members.size >= edition.product.min_members)
  }
}

// Call this when a file's values couldn't be read as they were surveyed, and then survey again. If
// the file was held, this opens every file that has been inspected.
pub fn Inbox.prepare_to_retry(edit self, gap: Gap) {
  @inspected.retry_once(gap)
  if held_files.is_held(gap.problem) {
    @held.open_all_inspected(@reader.inbox, gap.file, edit @inspected)
  }
}

// Ends a pass over the products, and forgets the files that none of them needed.
pub fn Inbox.end_pass(edit self) {
  @held = HeldFiles.new()
  @inspected.end_pass()
  @compared.end_pass(edit @inspected, @reader.config)
}

// Lines up the members whose files have arrived, less any whose running total falls.
fn Inbox.count_members(
  edit self,
  folder: io.Folder,
  run: RunTime,
  hours: [Hour],
  between: [Hour],
  field: Str,
  edit gaps: List<Gap>,
) -> Lineup {
  claim before line_up(_, _, _, _, _, _, config, _) { identical(config, (old self).reader.config) }
  claim if fails { line_up failed _ }
  claim if succeeds { result.run == run and result.hours == hours }
  claim if succeeds {
    last line_up returned arrived
      and if @reader.config.running_totals.get(field) is some(tolerance) {
        last Comparisons.compare(_, _, arrived.members, field) returned _
          and @compared.lacks_just_falls(result, arrived, field, tolerance)
      } else {
        result == arrived
      }
  }

  // This repeats only if a file changes while it's in use, and at most twice for each file.
  loop {
    var found = List<Gap>()
    var lineup =
      line_up(edit @inspected, folder, run, hours, between, field, @reader.config, edit found)
    if @reader.config.running_totals.get(field) is some(tolerance) {
      @compared.compare(@reader, lineup.members, field) catch gap {
        @prepare_to_retry(gap)
        continue
      }

      lineup = @compared.without_falls(lineup, field, tolerance, edit found)
    }

    gaps.append(found)
    return lineup
  }
}
