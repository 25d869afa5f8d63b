// The folder that issues are published in.
//
//     PRODUCT/CYCLE/001/issue.json
//     PRODUCT/CYCLE/001/values.txt   unless the product is unavailable
//     PRODUCT/latest                 a link to the last issue of the newest cycle
import error
import file_details
import io
import json
import ./editions { Edition }
import ./issues { Issue }
import ./leases { Patience }

pub data Outbox { path: Path, patience: Patience = Patience { left: leases.outbox_allowance } }

pub fn Outbox.end_pass(edit self) { @patience.left = leases.outbox_allowance }

fn Outbox.folder_of(self, edition: Edition) -> Path {
  "{@path}/{edition.product.name}/{edition.cycle}"
}

fn Outbox.issue_folder(self, edition: Edition, number: Int) -> Path {
  "{@folder_of(edition)}/{number.zero_pad(3)}"
}

fn record_in(folder: Path) -> Path { "{folder}/issue.json" }
fn values_in(folder: Path) -> Path { "{folder}/values.txt" }

spec fn is_record_of(contents: [u8], issue: Issue) -> Bool {
  is_utf8(json.unmarked(contents)) and json.means_as_saved(json.unmarked(contents), issue)
}

fn Outbox.last_number(self, edition: Edition) -> Int? {
  // It's the highest number in the edition's folder. Only a missing folder is taken to be empty.
  claim before io.list_names(path) { path == @folder_of(edition) }
  claim if succeeds {
    (io.list_names failed io.Error { reason: :missing, .. } and result is none)
      or (last io.list_names returned found and every name in found {
        if name.parse_digits(10) is some(number) { result is some(highest) and number <= highest }
      })
  }

  claim if succeeds and result is some(highest) {
    last io.list_names returned found and any name in found { name.parse_digits(10) == highest }
  }

  names = io.list_names(@folder_of(edition)) catch io.Error { reason: :missing, .. } { return none }
  names.filter_map(name => name.parse_digits(10)).max()
}

pub fn Outbox.last_issue(edit self, edition: Edition) -> Issue? {
  claim if succeeds {
    (result is none) == (last Outbox.last_number(_, edition) returned none)
  }

  claim before io.open(path) {
    last Outbox.last_number(_, edition) returned some(highest)
      and path == record_in((old self).issue_folder(edition, highest))
  }

  // If the file is as `publish` left it, the result is the issue that was published.
  claim every published: Issue {
    if last io.File.read_all returned bytes and is_record_of(bytes, published) {
      succeeds and result == published
    }
  }

  number = try @last_number(edition)
  file = record_in(@issue_folder(edition, number))
  var opened: io.File? = none
  @patience.wait(() => {
    opened = leases.without_waiting(() => io.open(file)) catch io.Error { reason: :busy, .. } {
      none
    }

    opened is not none
  })

  contents = (opened else fail io.error(file, :busy)).read_all()
  json.decode_saved<Issue>(contents) catch e {
    fail error.other("{file.display()} is damaged: {e}")
  }
}

// The issue is written under a hidden name and then renamed, so it appears whole or not at all.
pub fn Outbox.publish(self, issue: Issue, values: Str?) {
  require (values is not none) == (issue.outcome is :available(_))

  // It goes where `last_issue` looks, once its record and its values are durable.
  claim before io.rename_new(from, to, is_durable) {
    is_durable
      and to == @issue_folder(issue.edition(), issue.number)
      and (any io.save(path, bytes, is_synced) returned _ {
        is_synced and path == record_in(from) and is_record_of(bytes, issue)
      })
      and (values is not some(rows) or io.save(values_in(from), rows.bytes, true) returned _)
  }

  claim if succeeds { io.rename_new returned _ }

  // Only the draft is ever written or removed, so an earlier issue stays as it is.
  claim never uses files except [io.remove_tree, io.make_folders, io.save, io.rename_new]
  claim before io.remove_tree(path) { path == @draft_of(issue) }
  claim before io.save(path, _, _) {
    path == record_in(@draft_of(issue)) or path == values_in(@draft_of(issue))
  }

  draft = @draft_of(issue)
  io.remove_tree(draft)  // A crash may have left one.
  io.make_folders(draft)
  if values is some(rows) { io.save(values_in(draft), rows) }
  io.save(record_in(draft), "{json.pretty(json.encode(issue))}\n")
  io.make_folders(@folder_of(issue.edition()))
  io.rename_new(draft, @issue_folder(issue.edition(), issue.number))
}

fn Outbox.draft_of(self, issue: Issue) -> Path { "{@path}/{issue.product.name}/.draft" }

// After a kill or a failed sync, an issue can be in view and yet not survive a power failure.
pub fn Outbox.make_durable(self, edition: Edition) {
  io.sync(@folder_of(edition)) catch io.Error { reason: :missing, .. } { return }
  io.sync("{@path}/{edition.product.name}")
}

// Points `latest` at the last issue of the first of a product's editions that has one.
pub fn Outbox.link_latest(edit self, newest_first: [Edition]) {
  // Otherwise a power failure could keep the link and lose the issue.
  claim before repoint(_, _) {
    last Outbox.last_number(_, linked) returned some(_)
      and Outbox.make_durable(_, linked) returned _
  }

  // A name alone doesn't make an issue, so the link never moves to one whose record can't be read.
  claim before repoint(_, _) {
    last Outbox.last_number(_, linked) returned some(_)
      and last Outbox.last_issue(_, linked) returned some(_)
  }

  for edition in newest_first {
    number = @last_number(edition) else continue
    folder = io.Folder.open_to_edit("{@path}/{edition.product.name}")
    target = "{edition.cycle}/{number.zero_pad(3)}"
    if latest_in(folder) != target.bytes {
      if @last_issue(edition) is none { continue }
      @make_durable(edition)
      repoint(folder, target)
    }

    return
  }
}

fn latest_in(folder: io.Folder) -> List<u8> {
  file_details.link_target_in(folder, "latest") catch io.Error { reason: :missing, .. } { [] }
}

fn repoint(folder: io.Folder, target: Str) {
  folder.remove(".latest")
  file_details.make_symlink_below(folder, ".latest", target)
  folder.rename(".latest", "latest")
}
