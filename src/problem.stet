// What can be wrong with a log, and how each thing is put to the user.

import ./line { Place, Pose }
import ./units { Miles }

// `at` is a byte position in the log, counted from 0.
pub data Problem { at: Size, kind: Kind }

pub type Kind =
  | unreadable(size: Int)
  | missing(count: Int)
  | out_of_order(found: u32, expected: Int)
  | no_start
  | after_end
  | no_end
  | conflicting_equation(section: u32)
  | off_the_line(Place)
  | wrong_fix(stated: Pose, counted: Pose)
  | reversal_without_change

pub fn Problem.message(self) -> Text {
  what = match @kind {
    :unreadable(size) => "damaged: {size.with_noun("byte", "bytes")} can't be read"
    :missing(count) => "{count.with_noun("record is", "records are")} lost"
    :out_of_order(found, expected) => "record {found} is here, where record {expected} should be"
    :no_start => "the log doesn't begin with a start record"
    :after_end => "the log goes on after its end record"
    :no_end => "the log has no end record, so it may have been cut short"
    :conflicting_equation(section) =>
      "this equation, at the end of section {section}, contradicts another"
    :off_the_line(place) => "this record gives {place_text(place)}, which an equation rules out"
    :wrong_fix(stated, counted) =>
      "this record gives {pose_text(stated)}, but those before it lead to {pose_text(counted)}"
    :reversal_without_change => "this reversal is to the direction that the vehicle already had"
  }

  "byte {@at}: {what}"
}

fn place_text(place: Place) -> Text {
  "section {place.section} milepost {Miles.units(place.milepost)}"
}

fn pose_text(pose: Pose) -> Text { "{place_text(pose.place)} going {pose.direction}" }
