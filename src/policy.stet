// Decides whether to issue an edition, and from which run.
import json { Json }
import ./editions { Edition }
import ./lineups { Lineup }
import ./runs { RunTime }

// What forecasters were last given for an edition.
pub type Standing = nothing | unavailable | issued(run: RunTime, members: Size)

pub table Reason | words: Str {
  enough_members | "enough members have arrived"
  older_run      | "no newer run has enough members"
  newer_run      | "a newer run now has enough members"
  fuller_set     | "the set is fuller"
}

pub Reason is Json

pub type Decision = wait | mark_unavailable | issue(Lineup, Reason)

// All that a decision depends on. `lineups` may be in any order.
pub data Situation {
  edition: Edition,
  full_size: Size,
  standing: Standing,
  lineups: List<Lineup>,
  now: Moment,
}

pub fn Situation.decide(self) -> Decision {
  spec minimum = @edition.product.min_members
  spec is_due = @now >= @edition.deadline()

  // What's issued is the newest run with enough members.
  claim if result is :issue(chosen, _) {
    @lineups.has(chosen) and chosen.members.size >= minimum and every other in @lineups {
      if other.run > chosen.run { other.members.size < minimum }
    }
  }

  // Before the deadline, only a run from the cycle or later will do. From then on, any will.
  claim if @standing is :nothing | :unavailable {
    (result is :issue(_, _)) == any lineup in @lineups {
      lineup.members.size >= minimum and (is_due or lineup.run >= @edition.cycle)
    }
  }

  // A deadline never passes in silence, and a product is never withdrawn or given up on early.
  claim if @standing is :nothing and is_due { result is not :wait }
  claim if result is :mark_unavailable { @standing is :nothing and is_due }

  // A reissue is never a repeat or a step back.
  claim if @standing is :issued(run, members) and result is :issue(chosen, _) {
    chosen.run > run or (chosen.run == run and chosen.members.size > members)
  }

  // It's made just when there's a newer run, or the same one has gained enough or become full.
  claim if @standing is :issued(run, members) {
    (result is :issue(_, _)) == any lineup in @lineups {
      lineup.members.size >= minimum
        and (lineup.run > run
          or (lineup.run == run
            and (lineup.members.size >= members + @edition.product.reissue_gain
              or members < @full_size <= lineup.members.size)))
    }
  }

  // The reason that forecasters are given is the true one.
  claim if result is :issue(chosen, reason) {
    match reason {
      :enough_members => @standing is not :issued(_, _) and chosen.run >= @edition.cycle
      :older_run => @standing is not :issued(_, _) and chosen.run < @edition.cycle
      :newer_run => @standing is :issued(run, _) and chosen.run > run
      :fuller_set => @standing is :issued(run, _) and chosen.run == run
    }
  }

  is_past_deadline = @now >= @edition.deadline()
  newest = @newest_with_enough() else {
    return if is_past_deadline and @standing is :nothing { :mark_unavailable } else { :wait }
  }

  match @standing {
    :nothing | :unavailable => {
      if newest.run >= @edition.cycle { return :issue(newest, :enough_members) }
      if is_past_deadline { return :issue(newest, :older_run) }
    }
    :issued(run, members) => {
      if newest.run > run { return :issue(newest, :newer_run) }
      if newest.run == run and @is_worth_reissuing(members, newest.members.size) {
        return :issue(newest, :fuller_set)
      }
    }
  }

  :wait
}

fn Situation.newest_with_enough(self) -> Lineup? {
  enough = @lineups.filter(lineup => lineup.members.size >= @edition.product.min_members)
  enough.max_by(lineup => (Int(lineup.run), lineup.members.size))
}

fn Situation.is_worth_reissuing(self, issued: Size, arrived: Size) -> Bool {
  arrived - issued >= @edition.product.reissue_gain or issued < @full_size <= arrived
}
