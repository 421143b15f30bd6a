// What can be wrong with a log, and how each thing is put to the user.

// `at` is a byte position in the log, counted from 0.
pub data Problem { at: Size, kind: Kind }

pub type Kind =
  | unreadable(size: Int)
  | missing(count: Int)
  | out_of_order(found: u32, expected: Int)
  | no_start
  | no_end

pub fn Problem.message(self) -> Text {
  what = match @kind {
    :unreadable(size) => "damaged: {size.with_noun("byte", "bytes")} can't be read"
    :missing(count) => "{count.with_noun("record is", "records are")} lost"
    :out_of_order(found, expected) => "record {found} is here, where record {expected} should be"
    :no_start => "the log doesn't begin with a start record"
    :no_end => "the log has no end record, so it may have been cut short"
  }

  "byte {@at}: {what}"
}
