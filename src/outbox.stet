// The folder that issues are published in.
//
//     PRODUCT/CYCLE/001/issue.json
//     PRODUCT/CYCLE/001/values.txt   unless the product is unavailable
//     PRODUCT/latest                 a link to the last issue of the newest cycle
import error
import file_details
import io
import json
import ./editions { Edition }
import ./issues { Issue }

pub data Outbox { path: Path }

fn Outbox.folder_of(self, edition: Edition) -> Path {
  "{@path}/{edition.product.name}/{edition.cycle}"
}

fn Outbox.last_number(self, edition: Edition) -> Int? {
  names = io.list_names(@folder_of(edition)) catch io.Error { reason: :missing, .. } { return none }
  names.filter_map(name => name.parse_digits(10)).max()
}

pub fn Outbox.last_issue(self, edition: Edition) -> Issue? {
  number = try @last_number(edition)
  file: Path = "{@folder_of(edition)}/{number.zero_pad(3)}/issue.json"
  contents = io.read(file)
  json.decode_saved<Issue>(contents) catch e {
    fail error.other("{file.display()} is damaged: {e}")
  }
}

// The issue is written under a hidden name and then renamed, so it appears whole or not at all.
pub fn Outbox.publish(self, issue: Issue, values: Str?) {
  require (values is not none) == (issue.outcome is :available(_))

  folder: Path = "{@path}/{issue.product.name}/{issue.cycle}"
  draft: Path = "{@path}/{issue.product.name}/.draft"
  io.remove_tree(draft)  // A crash may have left one.
  io.make_folders(draft)
  if values is some(rows) { io.save("{draft}/values.txt", rows) }
  io.save("{draft}/issue.json", "{json.pretty(json.encode(issue))}\n")
  io.make_folders(folder)
  io.rename_new(draft, "{folder}/{issue.number.zero_pad(3)}")
}

// After a kill or a failed sync, an issue can be in view and yet not survive a power failure.
pub fn Outbox.make_durable(self, edition: Edition) {
  io.sync(@folder_of(edition)) catch io.Error { reason: :missing, .. } { return }
  io.sync("{@path}/{edition.product.name}")
}

// Points `latest` at the last issue of the first of a product's editions that has one.
pub fn Outbox.link_latest(self, newest_first: [Edition]) {
  for edition in newest_first {
    number = @last_number(edition) else continue
    folder = io.Folder.open_to_edit("{@path}/{edition.product.name}")
    return repoint(folder, "{edition.cycle}/{number.zero_pad(3)}")
  }
}

fn repoint(folder: io.Folder, target: Str) {
  current = file_details.link_target_in(folder, "latest") catch io.Error { reason: :missing, .. } {
    []
  }

  if current == target.bytes { return }
  folder.remove(".latest")
  file_details.make_symlink_below(folder, ".latest", target)
  folder.rename(".latest", "latest")
}
