// One call's worth of questions, from any number of forms. A registry can only be sent a Batch, and
// only this module can fill one, so no fault in planning can get a forbidden lookup out.
import ./catalog { Lookup }
import ./dossier { Answer, Dossier, Fault }
import ./facts { Key }

// `queries` has each key once, with the purposes of the forms that asked for it.
pub type Batch { pub readonly lookup: Lookup, pub readonly queries: Map<Key, List<Text>> = Map() }
  claim @queries.size <= @lookup.max_batch
  claim every _, purposes in @queries {
    purposes.size > 0 and every purpose in purposes { @lookup.purposes.has(purpose) }
  }
  claim every method { @lookup == old @lookup }

// The batch asks about this key, for this purpose.
pub spec fn Batch.asks(self, key: Key, purpose: Text) -> Bool {
  @queries.get(key) is some(purposes) and purposes.has(purpose)
}

pub spec fn is_question_of(dossier: Dossier, lookup: Lookup, key: Key, purpose: Text) -> Bool {
  dossier.key_for(lookup) == key and dossier.form.purpose == purpose
}

// How a call ended. `refused` blames something in the batch, `down` blames the registry, and
// `failed` could be the fault of either. The registry may have said how long to stay away.
pub type Reply = answered(Map<Key, Answer>) | refused | down(Duration?) | failed(Fault, Duration?)

pub fn Reply.failure(self) -> (Fault, Duration?)? {
  match self {
    :answered(_) | :refused => none
    :down(pause) => (Fault.unavailable, pause)
    :failed(fault, pause) => (fault, pause)
  }
}

pub fn Batch.new(take lookup: Lookup) -> Batch {
  claim result.lookup == old lookup and result.queries.is_empty()

  Batch { lookup }
}

// Adds a form's question, unless that would take the batch past `room` keys or the registry's
// limit.
pub fn Batch.add(edit self, dossier: Dossier, room: Int) -> Bool {
  proved require dossier.form.is_allowed(@lookup)
  proved require every need in @lookup.needs { dossier.has(need) }
  claim if result { dossier.form.is_allowed(@lookup) } else { identical(self, old self) }

  // All that it adds is this form's own key.
  claim every key, _ in @queries { (old @queries).has(key) or dossier.key_for(@lookup) == key }

  // This form's purpose goes with that key, and no other key's purposes change.
  claim every key: Key {
    every purpose: Text {
      @asks(key, purpose)
        == ((old self).asks(key, purpose)
          or (result and is_question_of(dossier, @lookup, key, purpose)))
    }
  }

  // A form is only turned away if its key is new, and there's no room for that.
  claim dossier.key_for(@lookup) is some(own)
    and result == ((old @queries).has(own) or old @queries.size < min(room, @lookup.max_batch))

  purpose = dossier.form.purpose
  if not dossier.form.may_make(@lookup) { panic("a lookup was planned that the form may not make") }

  key = dossier.key_for(@lookup) else panic("a lookup was planned without its identifiers")
  if edit @queries.get(key) is some(purposes) {
    purposes.push_unique(purpose)
    return true
  }

  if @queries.size >= min(room, @lookup.max_batch) { return false }
  @queries[key] = [purpose]
  true
}
