// An application form, as it arrives.
import json { Json }
import time
import ./catalog { Lists }
import ./facts { Value }

pub data Form {
  id: Text,
  purpose: Text,
  known: Map<Text, Value>,
  wanted: List<Text>,
  deadline: Duration,         // counted from when the form is read
  cross_check: Bool = false,  // ask every permitted source, and not just one
}

// A line of input, before it's checked against the catalog's lists.
data Written<Known> {
  id: Text,
  purpose: Text,
  known: Known,
  wanted: List<Text>,
  deadline: time.Milliseconds,
  cross_check: Bool = false,
} where deadline >= 0s, "deadline_ms can't be negative"

Written<Known: Json> is Json { deadline as "deadline_ms" }

type Texts = Map<Text, Text>
  where it.all((_, value) => not value.is_empty()), "can't have an empty value"

// Says why a line isn't a form. It has the id too, if that much could be read.
pub data Rejection is Json { line: Int, id: Text?, error: Text }

type Flaw { message: Text }

// This is strict, so that a misspelled option or a field with two values isn't passed over.
pub fn parse(text: [u8], line: Int, lists: Lists) -> Form {
  read_form(text, lists) catch e {
    error = match e {
      json.Error(reason) => "{reason}"
      Flaw(flaw) => flaw.message
    }

    fail Rejection { line, id: id_in(text), error }
  }
}

fn read_form(text: [u8], lists: Lists) -> Form {
  // Without lists, a value can only be a string, and an error shouldn't suggest an array.
  if lists.is_empty() {
    written = json.decode_strict<Written<Texts>>(text)
    known = Map.of_pairs(written.known.map((field, value) => (field, Value.text(value))))
    return written.form(known)
  }

  written = json.decode_strict<Written<Map<Text, Value>>>(text)
  known = Map.of_pairs(written.known.map((field, value) => (field, stated(field, value, lists))))
  written.form(known)
}

fn stated(field: Str, value: Value, lists: Lists) -> Value {
  is_list = lists.has(field)
  value.checked(is_list) else {
    shape = if is_list { "an array of non-empty strings" } else { "a non-empty string" }
    fail Flaw { message: "known: {field} must be {shape}" }
  }
}

fn Written.form<Known>(take self, take known: Map<Text, Value>) -> Form {
  Form {
    id: @id,
    purpose: @purpose,
    known,
    wanted: @wanted,
    deadline: @deadline,
    cross_check: @cross_check,
  }
}

data Labeled is Json { id: Text }

fn id_in(text: [u8]) -> Text? { json.try_decode<Labeled>(try text.utf8())?.id }
