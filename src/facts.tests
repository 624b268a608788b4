const code = Pair { field: "code", value: :text("10") }
const plot = Pair { field: "plot", value: :text("P1") }
const year = Pair { field: "year", value: :text("2026") }
const area = Pair { field: "area", value: :text("40") }

const known = by_field([code, year])

test "a chain has the steps that led to a value, and no others" {
  to_plot = Finding { pair: plot, source: "a", key: [code] }
  to_name = Finding { pair: Pair { field: "name", value: :text("Kask") }, source: "a", key: [code] }
  to_area = Finding { pair: area, source: "b", key: [plot, year] }
  expect chain_to_last(known, [to_plot, to_name, to_area])
    == Chain { given: [year, code], steps: [to_plot, to_area] }
}

test "a chain leaves out findings that only confirmed an identifier" {
  to_plot = Finding { pair: plot, source: "a", key: [code] }
  code_again = Finding { pair: code, source: "b", key: [plot] }
  plot_again = Finding { pair: plot, source: "c", key: [code] }
  to_area = Finding { pair: area, source: "d", key: [plot] }
  expect chain_to_last(known, [to_plot, code_again, plot_again, to_area])
    == Chain { given: [code], steps: [to_plot, to_area] }
}

test "lists agree if they have the same items, in any order" {
  board = Value.list(["P1", "P2"])
  expect board.agrees_with(:list(["P2", "P1"])) and Value.list([]).agrees_with(:list([]))
  expect not board.agrees_with(
    each(Value.list(["P1"]), :list(["P1", "P2", "P3"]), :list(["P1", "p2"]))
  )
  expect not Value.list(["P1"]).agrees_with(:text("P1"))
}
