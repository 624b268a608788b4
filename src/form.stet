// An application form, as it arrives.
import json { Json }
import time
import ./facts { Value }

pub data Form {
  id: Text,
  purpose: Text,
  known: Map<Text, Value>,
  wanted: List<Text>,
  deadline: Duration,         // counted from when the form is read
  cross_check: Bool = false,  // ask every permitted source, and not just one
}

type Texts = Map<Text, Text>
  where it.all((_, value) => not value.is_empty()), "can't have an empty value"

data Written {
  id: Text,
  purpose: Text,
  known: Texts,
  wanted: List<Text>,
  deadline: time.Milliseconds,
  cross_check: Bool = false,
} where deadline >= 0s, "deadline_ms can't be negative"

Written is Json { deadline as "deadline_ms" }

// Says why a line isn't a form. It has the id too, if that much could be read.
pub data Rejection is Json { line: Int, id: Text?, error: Text }

// This is strict, so that a misspelled option or a field with two values isn't passed over.
pub fn parse(text: [u8], line: Int) -> Form {
  written = json.decode_strict<Written>(text) catch e {
    fail Rejection { line, id: id_in(text), error: "{e}" }
  }

  Written { id, purpose, known, wanted, deadline, cross_check } = take written
  values = Map.of_pairs(known.map((field, value) => (field, Value.text(value))))
  Form { id, purpose, known: values, wanted, deadline, cross_check }
}

data Labeled is Json { id: Text }

fn id_in(text: [u8]) -> Text? { json.try_decode<Labeled>(try text.utf8())?.id }
