// Brings the products up to date. What a pass issues depends only on the clock and the two folders,
// so it's safe to make one at any time.
import system
import tasks
import ./compute
import ./editions { Edition }
import ./forecasts
import ./inbox { Inbox, Survey }
import ./issues { Basis, Issue, Outcome }
import ./lineups { Member }
import ./outbox { Outbox }
import ./policy { Decision, Situation }
import ./products { Config, Product }

pub type Issuer {
  config: Config,
  incoming: Inbox,
  outgoing: Outbox,
  // A warning is logged once, however many passes in a row run into it.
  warnings: Set<Text> = Set(),
  earlier_warnings: Set<Text> = Set(),
  // Whether this pass, or else the last, has gone without a failure. A new process can't know.
  is_clean: Bool = false,
}

pub fn Issuer.new(take config: Config, inbox_path: Path, out_path: Path) -> Issuer {
  incoming = Inbox.new(inbox_path, config)
  Issuer { config, incoming, outgoing: Outbox { path: out_path } }
}

// Issues whatever is due. Returns false if something failed, which doesn't hold up the rest.
pub fn Issuer.pass(edit self) -> Bool {
  claim every product in (old self).config.products { Issuer.attend_to(product: product) called }

  // A file that was left out is given another chance, and the inbox's memory stays small.
  claim Inbox.end_pass called

  @earlier_warnings = replace(edit @warnings, Set())
  was_clean = replace(edit @is_clean, true)
  for product in copy @config.products { @attend_to(product, was_clean) }
  @incoming.end_pass()
  @outgoing.end_pass()
  @is_clean
}

fn Issuer.attend_to(edit self, product: Product, was_clean: Bool) {
  // Each edition that's open now is updated, unless its folder can't be synced, and no other is.
  claim last open_now(product) returned found and every edition in found {
    Issuer.update(edition: edition) called or Outbox.make_durable(edition: edition) failed _
  }

  claim before Issuer.update(_, edition) {
    last open_now(product) returned found and found.has(edition)
  }

  open = open_now(product)
  for edition in open {
    {
      if not was_clean { @outgoing.make_durable(edition) }
      @update(edition)
    } catch e {
      @report_failure("{product.name} {edition.cycle}: {e}")
    }
  }

  @outgoing.link_latest(open) catch e { @report_failure("{product.name}: {e}") }
}

fn open_now(product: Product) -> List<Edition> {
  claim before editions.open_at(_, time) { last Clock.now returned read_at and time == read_at }
  claim last editions.open_at(product) returned found and result == found

  editions.open_at(product, Clock.now())
}

// The first deadline that's still to come, among the editions that are open at `now`.
pub fn Issuer.next_deadline(self, now: Moment) -> Moment? {
  // The watcher is never told to sleep through an open edition's deadline.
  claim every product in @config.products {
    every edition in editions.open_at(product, now) {
      if edition.deadline() > now { result is some(next) and now < next <= edition.deadline() }
    }
  }

  open = @config.products.flat_map(product => editions.open_at(product, now))
  open.map(edition => edition.deadline()).filter(deadline => deadline > now).min()
}

fn Issuer.update(edit self, edition: Edition) {
  // The policy is given this edition's last issue, a fresh survey, and the time of that survey.
  claim before Issuer.survey(_, _, time) { last Clock.now returned read_at and time == read_at }
  claim before Situation.decide(given) {
    given.edition == edition
      and given.full_size == (old self).config.members
      and last Outbox.last_issue(_, edition) returned previous
      and given.standing == (previous?.standing() else :nothing)
      and last Issuer.survey(_, surveyed, time) returned found
      and surveyed == edition
      and given.now == time
      and given.lineups == found.lineups
  }

  // Nothing is published but what the policy has just decided on, and that's never left undone.
  claim before Outbox.publish(_, published, _) {
    last Situation.decide(_) returned decision and is_as_decided(published.outcome, decision)
  }

  claim Outbox.publish.calls.size <= 1
  claim if succeeds {
    last Situation.decide returned :wait or Outbox.publish returned _
  }

  // The values are the ones that were computed from the chosen members.
  claim before compute.product_values(_, product, used, _) {
    last Situation.decide(_) returned :issue(chosen, _)
      and used == chosen
      and product == edition.product
  }

  claim before Outbox.publish(_, _, rows) {
    if rows is some(text) {
      last compute.product_values returned computed
        and text == forecasts.format_rows(computed, (old self).config.grid)
    }
  }

  // None is negative if they're from running totals.
  claim before forecasts.format_rows(values, _) {
    if (old self).incoming.reader.config.running_totals.has(edition.product.field) {
      every value in values { not compute.is_negative(value) }
    }
  }

  // Each of those was read for this product, in this try or an earlier one.
  claim before Outbox.publish(_, _, _) {
    if last Situation.decide(_) returned :issue(chosen, _) {
      every member in chosen.members {
        compute.member_values(_, edition.product, member) returned _
      }
    }
  }

  // Whatever the policy says, forecasters never get too few members, a repeat or a step back.
  claim before Outbox.publish(_, published, _) {
    published.product == edition.product
      and published.cycle == edition.cycle
      and (published.outcome is not :available(basis)
        or basis.members.size >= edition.product.min_members)
      and last Outbox.last_issue(_, edition) returned previous
      and follows(published, previous)
  }

  last = @outgoing.last_issue(edition)
  standing = last?.standing() else :nothing
  number = (last?.number else 0) + 1
  var progress: compute.Progress = Map()

  // This repeats only if a file changes while it's in use, and at most twice for each file.
  loop {
    invariant every member: Member {
      if progress.has(member) { compute.member_values(_, edition.product, member) returned _ }
    }

    invariant if @incoming.reader.config.running_totals.has(edition.product.field) {
      compute.has_no_negative(progress)
    }

    // The clock is read first, so that a file that came before the deadline is never missed.
    now = Clock.now()
    lineups = @survey(edition, now).lineups
    situation = Situation {
      edition: copy edition,
      full_size: @config.members,
      standing,
      lineups,
      now,
    }

    match situation.decide() {
      :wait => {}
      :mark_unavailable => @publish(Issue.new(situation, number, Clock.now(), :unavailable), none)
      :issue(lineup, reason) => {
        values = compute.product_values(
          @incoming.reader,
          edition.product,
          lineup,
          edit progress,
        ) catch gap {
          if tasks.is_canceled() { fail gap }
          @incoming.prepare_to_retry(gap)
          continue
        }

        issue = Issue.new(situation, number, Clock.now(), :available(Basis.of(lineup, reason)))
        @publish(issue, forecasts.format_rows(values, @config.grid))
      }
    }

    return
  }
}

spec fn is_as_decided(outcome: Outcome, decision: Decision) -> Bool {
  match outcome {
    :unavailable => decision is :mark_unavailable
    :available(basis) =>
      decision is :issue(lineup, reason) and basis.describes(lineup) and basis.reason == reason
  }
}

spec fn follows(issue: Issue, previous: Issue?) -> Bool {
  earlier = previous else return issue.number == 1
  :available(new) = issue.outcome else return false
  issue.number == earlier.number + 1 and match earlier.outcome {
    :unavailable => true
    :available(was) =>
      new.run > was.run or (new.run == was.run and new.members.size > was.members.size)
  }
}

// An inbox that can't be read has no runs to offer, and the deadline still has to be answered.
fn Issuer.survey(edit self, edition: Edition, now: Moment) -> Survey {
  claim before Inbox.survey(_, surveyed, time) { surveyed == edition and time == now }
  claim if succeeds {
    (last Inbox.survey returned found and result.lineups == found.lineups)
      or (Inbox.survey failed _ and result.lineups.is_empty() and not @is_clean)
  }

  survey = @incoming.survey(edition, now) catch e {
    if e.reason is :canceled { fail e }
    @report_failure("can't read the inbox: {e}")
    Survey {}
  }

  for gap in survey.gaps {
    if not gap.problem.is_routine() { @warn("{gap}") }
  }

  for extra in survey.extra_members { @warn("{extra}") }

  survey
}

fn Issuer.publish(self, issue: Issue, values: Str?) {
  @outgoing.publish(issue, values)
  Log.line(system.unquoted_line("{issue.product.name} {issue.cycle}: {issue.summary()}"))
}

fn Issuer.report_failure(edit self, message: Str) {
  @is_clean = false
  @warn(message)
}

fn Issuer.warn(edit self, message: Str) {
  if tasks.is_canceled() { return }  // A signal makes file calls fail, which isn't news.
  if @warnings.add(message) and not @earlier_warnings.has(message) {
    Log.line(system.unquoted_line("warning: {message}"))
  }
}
