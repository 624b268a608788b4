// Generated catalogs, in which each field is a letter and each lookup is an edge between letters.
import ./bench { Bench }
import ./catalog { Catalog, ListField, Lists, Registry }
import ./dossier { Answer }
import ./form { Form }
import ./report { FullReport, Report }
import ./samples { roomy, service }

pub type Letter = a | b | c | d | e
pub type Letters = List<Letter> where 1 <= it.size <= 2
pub type Conduct = answers | differs | has_no_record | times_out | refuses
pub data Edge { needs: Letters, gives: Letters, is_permitted: Bool, conduct: Conduct }
pub type Edges = List<Edge> where it.size <= 12

pub fn Edge.works(self) -> Bool { @is_permitted and @conduct is :answers | :differs }

pub fn names(letters: [Letter]) -> Text {
  Set.of(letters).keys().map(letter => letter.name).join(" ")
}

// Runs one form to its end. Each edge is a registry of its own, which always behaves the same way.
// With `hangs`, a call that times out only does so after the form's deadline.
pub fn play(edges: [Edge], take form: Form, hangs: Bool = false) -> Report {
  play_with_rows(edges, form, hangs).own
}

// The catalog also has a list of `b`s, whose rows share `a` and `c`.
pub fn play_with_rows(edges: [Edge], take form: Form, hangs: Bool = false) -> FullReport {
  lists = Lists.of_pairs([("list", ListField { item: "b", shares: ["a", "c"] })])
  var registries = List<Registry>()
  for at, edge in edges {
    purposes = if edge.is_permitted { "grant" } else { "permit" }
    services = [service("ask", names(edge.needs), names(edge.gives), purposes)]
    registries.push(Registry { name: "r{at}", limits: roomy, services })
  }

  var bench = Bench.new(Catalog.new(registries, lists))
  bench.accept(form)
  while bench.reports.is_empty() {
    while bench.calls.first()?.batch is some(batch) {
      edge = edges[batch.lookup.registry]
      expect edge.is_permitted
      match edge.conduct {
        :answers => bench.answer(List.filled(batch.queries.size, "a=1 b=1 c=1 d=1 e=1"))
        :differs => bench.answer(List.filled(batch.queries.size, "a=2 b=2 c=2 d=2 e=2"))
        :has_no_record =>
          bench.reply(:answered(Map.of(batch.queries.keys(), key => (key, Answer.no_record))))
        :times_out if hangs => _ = bench.calls.remove(0)
        :times_out => bench.reply(:failed(:timed_out, none))
        :refuses => bench.reply(:refused)
      }
    }

    _ = bench.wait((bench.worker.next_wake() else bench.now) - bench.now)
  }

  bench.reports[0]
}

fn Edge.is_silent(self) -> Bool { @conduct is :times_out | :refuses }

// The same catalog, but the silent registries at these positions answer, and with other values.
pub fn with_dissent(edges: [Edge], speaks: fn(Int) -> Bool) -> List<Edge> {
  List.filled_by(edges.size, at => {
    edge = edges[at]
    if edge.is_silent() and speaks(at) { Edge { ..edge, conduct: :differs } } else { edge }
  })
}
