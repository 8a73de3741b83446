import ../../tests/samples
import ../tables { Action, Row, Table }

// An entry with the span open is written with a "(" after its state.
fn entries(source: Table, span: Size?, origin: Size? = none) -> List<Text> {
  machine = Machine(source)
  entries_after_gap(machine, origin else machine.start, span)
    .map(entry => machine.states[entry.state] + if entry.is_open { "(" } else { "" })
    .sorted()
}

fn row(from: Str, to: Str, actions: List<Action> = []) -> Row {
  Row { from, on: :other, to, actions }
}

fn two_span_table(rows: List<Row>) -> Table { Table { start: "a", spans: ["x", "y"], rows } }

test "a state is only entered with the span as some symbols leave it" {
  expect entries(samples.words(), 0) == ["gap", "word("]
  expect entries(samples.quotes(), 0) == ["inside(", "outside"]
}

test "the start is only entered if something leads back to it" {
  expect entries(two_span_table([row("a", "b"), row("b", "b")]), none) == ["b"]
  expect entries(two_span_table([row("a", "b"), row("b", "a")]), none) == ["a", "b"]
}

test "a state that nothing leads to is left out" {
  expect entries(two_span_table([row("b", "a", [:open("x")]), row("a", "a")]), 0) == ["a"]
}

test "only what the stream's own origin leads to is entered" {
  source = two_span_table([row("a", "b"), row("b", "b"), row("c", "d"), row("d", "d")])
  expect entries(source, none) == ["b"]
  expect entries(source, none, origin: 2) == ["d"]
}

test "no span is open at the origin, even if the table's start only leads there with one" {
  expect entries(samples.words(), 0, origin: 1) == ["gap", "word", "word("]
}

test "each kind of span is followed by itself" {
  source = two_span_table([row("a", "b"), row("b", "c", [:open("x")]), row("c", "b")])
  expect entries(source, 0) == ["b", "b(", "c("]
  expect entries(source, 1) == ["b", "c"]
  expect entries(source, none) == ["b", "c"]
}

test "the last thing that happens to a span decides whether it's open" {
  expect entries(two_span_table([row("a", "a", [:open("x"), :discard("x")])]), 0) == ["a"]
  expect entries(two_span_table([row("a", "a", [:open_after("x"), :close("x")])]), 0) == ["a("]
}

test "a row is followed even if it has only the first or the last symbol" {
  rare = Row { ..row("a", "b"), on: :one_of([each(0, 255)]) }
  expect entries(two_span_table([rare, row("a", "a"), row("b", "b")]), none) == ["a", "b"]
}
