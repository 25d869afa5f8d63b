// An issue's record, which tells forecasters what it was made from. It's also all that the watcher
// remembers.
import codec
import json { Json }
import ./editions { Edition }
import ./lineups { Lineup }
import ./policy { Reason, Situation, Standing }
import ./products { Product }
import ./runs { FileId, RunTime }

pub data Issue {
  cycle: RunTime,
  number: Int,
  issued_at: Moment,
  deadline: Moment,
  first_valid_at: Moment,
  last_valid_at: Moment,
  product: Product,
  too_thin: List<ThinRun>,
  outcome: Outcome,
}

// A run that would have been used if it had enough members.
pub data ThinRun { run: RunTime, members: Size }

pub type Outcome = unavailable | available(Basis)

pub data Basis { reason: Reason, run: RunTime, members: List<Size>, sources: List<ListedFile> }
pub data ListedFile { path: Text, size: Size, sha256: Text }

pub Issue is Json { is_saved = true }
pub Outcome is Json { tag = :member("status") }

pub fn Issue.new(
  situation: Situation,
  number: Int,
  issued_at: Moment,
  take outcome: Outcome,
) -> Issue {
  // The record gives the cycle's own times, whichever run was used.
  spec cycle_hour = Int(situation.edition.cycle)
  claim if situation.edition.product.hours is some(span) {
    result.first_valid_at.seconds() == (cycle_hour + span.first) * 3600
      and result.last_valid_at.seconds() == (cycle_hour + span.last) * 3600
  }

  claim if situation.edition.product.period is some(period) {
    result.first_valid_at.seconds() == (cycle_hour + period.from) * 3600
      and result.last_valid_at.seconds() == (cycle_hour + period.to) * 3600
  }

  Edition { product, cycle } = situation.edition
  (first, last) = match product.coverage() {
    :hours(span) => (span.first, span.last)
    :period(period) => (period.from, period.to)
  }

  too_thin = situation.lineups
    .filter(lineup => 0 < lineup.members.size < product.min_members)
    .map(lineup => ThinRun { run: lineup.run, members: lineup.members.size })

  Issue {
    cycle,
    number,
    issued_at,
    deadline: situation.edition.deadline(),
    first_valid_at: cycle.moment() + 1h * first,
    last_valid_at: cycle.moment() + 1h * last,
    product,
    too_thin,
    outcome,
  }
}

// Whether the basis names the lineup's run and members, and lists each of their files and no other.
pub spec fn Basis.describes(self, lineup: Lineup) -> Bool {
  files = lineup.members.flat_map(member => member.sources)
  @run == lineup.run
    and @members == lineup.members.map(member => member.number)
    and @sources.size == files.size
    and every at, listed in @sources {
      listed.path == files[at].id.path()
        and listed.size == files[at].size
        and codec.hex_decoded(listed.sha256) is some(digest)
        and digest == files[at].sha256[..]
    }
}

pub fn Basis.of(lineup: Lineup, reason: Reason) -> Basis {
  claim result.describes(lineup) and result.reason == reason

  // A forecaster is never pointed to a file of another run, or of a member that wasn't used.
  claim every listed in result.sources {
    any member in result.members {
      any hour in lineup.hours {
        listed.path == FileId { run: result.run, member, hour }.path()
      }
    }
  }

  sources = lineup.members.flat_map(member => member.sources).map(source => {
    ListedFile { path: source.id.path(), size: source.size, sha256: codec.hex(source.sha256) }
  })

  Basis { reason, run: lineup.run, members: lineup.members.map(member => member.number), sources }
}

pub fn Issue.edition(self) -> Edition { Edition { product: @product, cycle: @cycle } }

pub fn Issue.standing(self) -> Standing {
  match @outcome {
    :unavailable => :unavailable
    :available(basis) => :issued(basis.run, basis.members.size)
  }
}

pub fn Issue.summary(self) -> Text {
  match @outcome {
    :unavailable => "issue {@number}: UNAVAILABLE, since no run has enough members"
    :available(basis) => {
      members = basis.members.size.with_noun("member", "members")
      "issue {@number}: {members} of run {basis.run}, since {basis.reason.words}"
    }
  }
}
