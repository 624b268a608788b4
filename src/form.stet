// An application form, as it arrives, and its rows, each of which is filled as a form of its own.
import json { Json }
import time
import ./catalog { ListField, Lists, Lookup }
import ./facts { Value }

pub type Known = Map<Text, Value> where it.all((_, value) => value is not :text(""))

pub data Form {
  id: Text,
  purpose: Text,
  known: Known,
  wanted: List<Text>,
  deadline: Duration,                   // counted from when the form is read
  cross_check: Bool = false,            // ask every permitted source, and not just one
  each: Map<Text, List<Text>> = Map(),  // for a list, the fields that are wanted of each item
  sum: Map<Text, List<Text>> = Map(),   // for a list, those of them that are added up
  row: Row? = none,
} where deadline >= 0s

// Makes a form the row of one item in a list. Its id is that item, which it knows as `item_field`.
pub data Row {
  list: Text,
  item_field: Text,
  with_fields: List<Text>,  // all of its list's, whether or not the form states them
}

// The row for one item of the list that has this name.
pub fn Form.row_for(self, name: Str, list: ListField, item: Str) -> Form {
  require @each.has(name)
  claim result.is_row_for(self, name, list, item)

  var known = Map<Text, Value>()
  for field in list.shares {
    if @known.get(field) is some(value) { known[field] = value }
  }

  known[list.item] = :text(item)
  Form {
    id: item,
    purpose: @purpose,
    known,
    wanted: @each[name],
    deadline: @deadline,
    cross_check: @cross_check,
    row: Row { list: name, item_field: list.item, with_fields: list.shares },
  }
}

// The row has its form's terms. It knows its item and the `with` fields that the form states, and
// nothing else.
pub spec fn Form.is_row_for(self, form: Form, name: Str, list: ListField, item: Str) -> Bool {
  opaque
  @id == item
    and @row is some(row)
    and row.list == name
    and row.item_field == list.item
    and row.with_fields == list.shares
    and form.each.get(name) == @wanted
    and @each.is_empty()
    and @purpose == form.purpose
    and @deadline == form.deadline
    and @cross_check == form.cross_check
    and @known.get(list.item) is some(:text(own))
    and own == item
    and every field: Text {
      if field != list.item {
        @known.get(field) == if list.shares.has(field) { form.known.get(field) } else { none }
      }
    }
}

// Whether this is a row, and has that field from its form.
pub fn Form.shares(self, field: Str) -> Bool {
  claim result == (@known.has(field) and @row?.item_field is some(own) and own != field)

  @row is some(row) and field != row.item_field and @known.has(field)
}

// A key of only `with` fields says nothing of a row's item, even if the row found them itself.
pub fn Form.counts_as_route(self, lookup: Lookup) -> Bool {
  claim result == @is_subject_of(lookup)

  row = @row else return true
  lookup.needs.any(need => not row.with_fields.has(need))
}

pub fn Form.may_make(self, lookup: Lookup) -> Bool {
  claim result == @is_allowed(lookup)

  lookup.permits(@purpose) and @counts_as_route(lookup)
}

// A row's key has something other than its list's `with` fields.
pub spec fn Form.is_subject_of(self, lookup: Lookup) -> Bool {
  if @row is some(row) {
    any need in lookup.needs {
      every field in row.with_fields { field != need }
    }
  }
}

pub spec fn Form.is_allowed(self, lookup: Lookup) -> Bool {
  lookup.purposes.has(@purpose) and @is_subject_of(lookup)
}

// A line of input, before it's checked against the catalog's lists.
data Written<Stated> {
  id: Text,
  purpose: Text,
  known: Stated,
  wanted: List<Text>,
  each: Map<Text, List<Text>> = Map(),
  sum: Map<Text, List<Text>> = Map(),
  deadline: time.Milliseconds,
  cross_check: Bool = false,
} where deadline >= 0s, "deadline_ms can't be negative"

Written<Stated: Json> is Json { deadline as "deadline_ms" }

type Texts = Map<Text, Text>
  where it.all((_, value) => not value.is_empty()), "can't have an empty value"

// Says why a line isn't a form. It has the id too, if that much could be read.
pub data Rejection is Json { line: Int, id: Text?, error: Text }

type Flaw { message: Text }

// This is strict, so that a misspelled option or a field with two values isn't passed over.
pub fn parse(text: [u8], line: Int, lists: Lists) -> Form {
  read_form(text, lists) catch e {
    error = match e {
      json.Error(reason) => "{reason}"
      Flaw(flaw) => flaw.message
    }

    fail Rejection { line, id: id_in(text), error }
  }
}

fn read_form(text: [u8], lists: Lists) -> Form {
  // Without lists, a value can only be a string, and an error shouldn't suggest an array.
  if lists.is_empty() {
    written = json.decode_strict<Written<Texts>>(text)
    known = Map.of_pairs(written.known.map((field, value) => (field, Value.text(value))))
    return written.form(known, lists)
  }

  written = json.decode_strict<Written<Map<Text, Value>>>(text)
  known = Map.of_pairs(written.known.map((field, value) => (field, stated(field, value, lists))))
  written.form(known, lists)
}

fn stated(field: Str, value: Value, lists: Lists) -> Value {
  is_list = lists.has(field)
  value.checked(is_list) else {
    shape = if is_list { "an array of non-empty strings" } else { "a non-empty string" }
    fail Flaw { message: "known: {field} must be {shape}" }
  }
}

fn Written.form<Stated>(take self, take known: Map<Text, Value>, lists: Lists) -> Form {
  for name, _ in @each {
    if not (lists.has(name) and @wanted.has(name)) {
      fail Flaw { message: "each: {name} must be a wanted list" }
    }
  }

  for name, fields in @sum {
    if not (@each.get(name) is some(wanted) and Set.of(wanted).has_all(Set.of(fields))) {
      fail Flaw { message: "sum: {name} must be covered by each" }
    }
  }

  Form {
    id: @id,
    purpose: @purpose,
    known,
    wanted: @wanted,
    deadline: @deadline,
    cross_check: @cross_check,
    each: @each,
    sum: @sum,
  }
}

data Labeled is Json { id: Text }

fn id_in(text: [u8]) -> Text? { json.try_decode<Labeled>(try text.utf8())?.id }
