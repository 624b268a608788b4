// Forecasts how long the rest of a form's lookups would take, so that a busy registry can tell
// which forms are too late to finish.
import ./catalog { Catalog, Lookup }
import ./dossier { Dossier }

// A list's items aren't known until it comes. But a row's routes depend only on which fields it
// has, and not on their values, so one row with a made-up item stands for them all. It's never
// sent.
const stand_in_item = "any item"

// How long it would take, once a lookup has given these fields, to get the wanted fields and the
// rows that follow from them. `time_of` is none for a lookup that can't be counted on.
pub fn time_after(
  catalog: Catalog,
  dossier: Dossier,
  given: [Text],
  time_of: fn(Lookup) -> Duration?,
) -> Duration {
  form = dossier.form
  times = times_from(catalog, dossier, given.filter(field => is_sought(dossier, field)), time_of)
  var longest = 0s
  for field in form.wanted {
    var time = times.get(field) else continue
    if form.each.has(field) and not dossier.has(field) {
      list = catalog.lists[field]
      row = Dossier.new(form.row_for(field, list, stand_in_item))
      own = times_from(catalog, row, [list.item], time_of)
      time = time + (row.form.wanted.filter_map(wanted => own.get(wanted)).max() else 0s)
    }

    longest = max(longest, time)
  }

  longest
}

// How long it would take to get each field that follows from `start`, by the fewest steps.
fn times_from(
  catalog: Catalog,
  dossier: Dossier,
  start: [Text],
  time_of: fn(Lookup) -> Duration?,
) -> Map<Text, Duration> {
  var times = Map.of(start, field => (field, 0s))
  while dossier.form.wanted.any(field => is_sought(dossier, field) and not times.has(field)) {
    round = catalog.lookups.filter_map(lookup => {
      ready_at = try lookup.needs.filter_map(need => times.get(need)).max()
      if dossier.is_open_to(lookup) { (lookup.id, ready_at + try time_of(lookup)) } else { none }
    })

    size = times.size
    for (id, time) in round {
      for field in catalog.lookups[id].gives {
        if is_sought(dossier, field) and not times.has(field) { times[field] = time }
      }
    }

    if times.size == size { break }
  }

  times
}

fn is_sought(dossier: Dossier, field: Str) -> Bool {
  not dossier.has(field) or (dossier.form.cross_check and dossier.form.wanted.has(field))
}
