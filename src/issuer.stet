// Brings the products up to date. What a pass issues depends only on the clock and the two folders,
// so it's safe to make one at any time.
import system
import tasks
import ./compute
import ./editions { Edition }
import ./forecasts
import ./inbox { Inbox, Survey }
import ./issues { Basis, Issue, Outcome }
import ./outbox { Outbox }
import ./policy { Decision, Situation }
import ./products { Config }

pub type Issuer {
  config: Config,
  incoming: Inbox,
  outgoing: Outbox,
  // A warning is logged once, however many passes in a row run into it.
  warnings: Set<Text> = Set(),
  earlier_warnings: Set<Text> = Set(),
  // Whether this pass, or else the last, has gone without a failure. A new process can't know.
  is_clean: Bool = false,
}

pub fn Issuer.new(take config: Config, inbox_path: Path, out_path: Path) -> Issuer {
  incoming = Inbox.new(inbox_path, config.grid, config.members)
  Issuer { config, incoming, outgoing: Outbox { path: out_path } }
}

// Issues whatever is due. Returns false if something failed, which doesn't hold up the rest.
pub fn Issuer.pass(edit self) -> Bool {
  @earlier_warnings = replace(edit @warnings, Set())
  was_clean = replace(edit @is_clean, true)
  for product in copy @config.products {
    open = editions.open_at(product, Clock.now())
    for edition in open {
      {
        if not was_clean { @outgoing.make_durable(edition) }
        @update(edition)
      } catch e {
        @report_failure("{product.name} {edition.cycle}: {e}")
      }
    }

    @outgoing.link_latest(open) catch e { @report_failure("{product.name}: {e}") }
  }

  @incoming.end_pass()
  @is_clean
}

// The first deadline that's still to come, among the editions that are open at `now`.
pub fn Issuer.next_deadline(self, now: Moment) -> Moment? {
  open = @config.products.flat_map(product => editions.open_at(product, now))
  open.map(edition => edition.deadline()).filter(deadline => deadline > now).min()
}

fn Issuer.update(edit self, edition: Edition) {
  // Nothing is published but what the policy has just decided on.
  claim before Outbox.publish(_, published, _) {
    last Situation.decide(_) returned decision and is_as_decided(published.outcome, decision)
  }

  claim before compute.product_values(_, _, used) {
    last Situation.decide(_) returned :issue(chosen, _) and used == chosen
  }

  last = @outgoing.last_issue(edition)
  standing = last?.standing() else :nothing
  number = (last?.number else 0) + 1

  // This repeats only if a file changes while it's in use, and then with one file fewer.
  loop {
    // The clock is read first, so that a file that came before the deadline is never missed.
    now = Clock.now()
    lineups = @survey(edition, now).lineups
    situation = Situation {
      edition: copy edition,
      full_size: @config.members,
      standing,
      lineups,
      now,
    }

    match situation.decide() {
      :wait => {}
      :mark_unavailable => @publish(Issue.new(situation, number, Clock.now(), :unavailable), none)
      :issue(lineup, reason) => {
        values = compute.product_values(@incoming, edition.product, lineup) catch gap {
          if tasks.is_canceled() { return }
          @incoming.distrust(gap)
          continue
        }

        issue = Issue.new(situation, number, Clock.now(), :available(Basis.of(lineup, reason)))
        @publish(issue, forecasts.format_rows(values, @config.grid))
      }
    }

    return
  }
}

spec fn is_as_decided(outcome: Outcome, decision: Decision) -> Bool {
  match outcome {
    :unavailable => decision is :mark_unavailable
    :available(basis) =>
      decision is :issue(lineup, reason) and basis.describes(lineup) and basis.reason == reason
  }
}

// An inbox that can't be read has no runs to offer, and the deadline still has to be answered.
fn Issuer.survey(edit self, edition: Edition, now: Moment) -> Survey {
  survey = @incoming.survey(edition, now) catch e {
    if e.reason is :canceled { fail e }
    @report_failure("can't read the inbox: {e}")
    Survey {}
  }

  for gap in survey.gaps {
    if not gap.problem.is_routine() { @warn("{gap}") }
  }

  survey
}

fn Issuer.publish(self, issue: Issue, values: Str?) {
  @outgoing.publish(issue, values)
  Log.line(system.unquoted_line("{issue.product.name} {issue.cycle}: {issue.summary()}"))
}

fn Issuer.report_failure(edit self, message: Str) {
  @is_clean = false
  @warn(message)
}

fn Issuer.warn(edit self, message: Str) {
  if tasks.is_canceled() { return }  // A signal makes file calls fail, which isn't news.
  if @warnings.add(message) and not @earlier_warnings.has(message) {
    Log.line(system.unquoted_line("warning: {message}"))
  }
}
