// Why a member doesn't count, in the words of the log and of `status`.
import system { FsError }
import ./forecasts { Flaw }
import ./runs { FileId }

// Why a file keeps its member out.
pub type Problem =
  | missing
  | being_written
  | unreadable(FsError)
  | too_large
  | flawed(Flaw)
  | misfiled(really: FileId)
  | lacks_field(Text)
  | only_marks
  | between_steps
  | total_falls(field: Text)

// Whether it's just how a file looks on its way in.
pub fn Problem.is_routine(self) -> Bool { self is :missing | :being_written | :flawed(:no_end) }

// The file that keeps a member from counting, or one of them.
pub data Gap { file: FileId, problem: Problem }

pub Gap is Shown {
  fn text(self) -> Text {
    problem: Text = match @problem {
      :missing => "is missing"
      :being_written => "is still being written"
      :unreadable(:busy) => "can't be read: another program is holding it"
      :unreadable(reason) => "can't be read: {reason}"
      :too_large => "is too large for max_file_bytes"
      :flawed(flaw) => "{flaw}"
      :misfiled(really) => "says that it's {really.path()}"
      :lacks_field(field) => "has no field {field}"
      :only_marks => "has only marks in a product's field"
      :between_steps => "is between steps, so a total would leave it out"
      :total_falls(field) => "is too low: the {field} total falls by more than its tolerance"
    }

    "{@file.path()} {problem}"
  }
}
