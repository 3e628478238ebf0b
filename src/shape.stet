// A text's shape, which decides its group. 3/4/21 has the shape N/N/N, and March 4 has MONTH N.
import codec
import sha256
import ./readers/dates
import ./readers/weekdays
import ./value { Target }
import ./words { Run }

// Capitals stand for what varies within a group, and all the rest is in lower case. If you change a
// text's shape, `earlier.former_shape` has to give its old one, or an upgrade will drop its answer.
pub fn shape_of(text: Str, target: Target) -> Text {
  normalized = words.normalized(text)
  match target {
    :date => words.runs(normalized).map(run => in_date(run)).join("")
    :amount(_) => words.runs(normalized).map(run => in_amount(run)).join("")
    :choice(_) => normalized
  }
}

fn in_date(run: Run) -> Text {
  match run.kind {
    :digits => if run.text.size <= 2 { "N" } else { "N".repeat(run.text.size) }
    :letters if dates.month_number(run.text) is not none => "MONTH"
    :letters if weekdays.weekday_number(run.text) is not none => "WEEKDAY"
    :letters if dates.is_ordinal_suffix(run.text) => "TH"
    :letters | :other => run.text
  }
}

fn in_amount(run: Run) -> Text {
  if run.kind == :digits { "N" } else { run.text }
}

// True if all the texts of this shape say the same thing, as TBD and tbd do.
pub fn is_one_text(shape: Str) -> Bool { not shape.bytes.any(byte => byte is 'A'..='Z') }

// A shape may be too long for a key or a path, so its group goes by a hash.
pub fn group_id(shape: Str) -> Text {
  claim result.size == 32

  codec.hex(sha256.sha256(shape)[..16])
}
