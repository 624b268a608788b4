// An application form, as it arrives.
import json { Json }
import time

pub type Known = Map<Text, Text>
  where it.all((_, value) => not value.is_empty()), "can't have an empty value"

pub data Form {
  id: Text,
  purpose: Text,
  known: Known,
  wanted: List<Text>,
  deadline: time.Milliseconds,  // counted from when the form is read
  cross_check: Bool = false,    // ask every permitted source, and not just one
} where deadline >= 0s, "deadline_ms can't be negative"

pub Form is Json { deadline as "deadline_ms" }

// Says why a line isn't a form. It has the id too, if that much could be read.
pub data Rejection is Json { line: Int, id: Text?, error: Text }

// This is strict, so that a misspelled option or a field with two values isn't passed over.
pub fn parse(text: [u8], line: Int) -> Form {
  json.decode_strict<Form>(text) catch e { fail Rejection { line, id: id_in(text), error: "{e}" } }
}

data Labeled is Json { id: Text }

fn id_in(text: [u8]) -> Text? { json.try_decode<Labeled>(try text.utf8())?.id }
