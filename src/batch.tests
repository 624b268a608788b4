import sim
import tasks
import ./samples { key, lookup_named, sample_form }

fn opened(known: Str, purpose: Str = "grant") -> Dossier {
  Dossier.new(sample_form(known, "name", purpose))
}

test "forms with the same key share a query, even in a full batch" {
  var batch = Batch.new(Lookup { ..lookup_named("company"), max_batch: 2 })
  expect batch.add(opened("code=10 year=2026"), 9)
  expect not batch.add(opened("code=11"), 1)
  expect batch.add(opened("code=11"), 9)
  expect not batch.add(opened("code=12"), 9)
  expect batch.add(opened("code=10", "permit"), 9)
  expect batch.queries.keys() == [key("code=10"), key("code=11")]
  expect batch.queries[key("code=10")] == ["grant", "permit"]
  expect batch.queries[key("code=11")] == ["grant"]
}

test "a form can't join a lookup that its purpose doesn't permit" {
  sim.allow_panics(1)
  expect tasks.isolated(() => {
    var batch = Batch.new(lookup_named("vat"))
    batch.add(opened("code=10", "permit"), 9)
  }) fails tasks.StopReport { .. }
}
