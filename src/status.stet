// Tells the operator what each open edition has, and what it's waiting for.
import time
import ./editions
import ./inbox { Inbox }
import ./outbox { Outbox }
import ./products { Config }

// It isn't complete if some edition's last issue couldn't be read.
pub data Report { text: Text, is_complete: Bool }

pub fn report(config: Config, inbox_path: Path, out_path: Path, now: Moment) -> Report {
  // So it's safe to run beside a watcher.
  claim never uses files except [files.read]

  // No edition's trouble hides the others. Only the inbox, which they all need, can stop a report.
  claim if fails { Inbox.survey failed _ }

  var incoming = Inbox.new(inbox_path, config), text = "", is_complete = true
  var outgoing = Outbox { path: out_path }
  for product in config.products {
    for edition in editions.open_at(product, now) {
      needed = product.min_members.with_noun("member", "members")
      text.add(
        "{product.name} {edition.cycle}: needs {needed} by {time.Timestamp.of(edition.deadline())}\n"
      )
      standing: Text = (outgoing.last_issue(edition)?.summary() else "not issued yet") catch e {
        is_complete = false
        "can't be reissued: {e}"
      }

      text.add("  {standing}\n")

      survey = incoming.survey(edition, now)
      for lineup in survey.lineups {
        text.add("  run {lineup.run} has {lineup.members.size} of {config.members}\n")
        gaps = survey.gaps.filter(gap => gap.file.run == lineup.run)
        for gap in gaps.sorted_by(each_gap => each_gap.file.member) { text.add("    {gap}\n") }
        for extra in survey.extra_members {
          if extra.run == lineup.run { text.add("    {extra}\n") }
        }
      }
    }
  }

  Report { text, is_complete }
}
