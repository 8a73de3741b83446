fn idle(actions: List<Action> = []) -> Row { Row { from: "idle", on: :other, to: "idle", actions } }

fn idle_table(rows: List<Row>) -> Table {
  Table { start: "idle", counters: ["n"], spans: ["run"], rows }
}

test "the first row that matches wins" {
  machine = Machine(idle_table([
    Row { ..idle([:add("n", 1)]), on: :one_of("cx".bytes) },
    Row { ..idle([:add("n", 2)]), on: :between('b', 'd') },
    idle([:add("n", 3)]),
  ]))

  amounts = "abcdex".bytes.map(symbol => machine.step(0, symbol).changes.adds[0].amount)
  expect amounts == [3, 2, 1, 2, 3, 1]
}

test "a misspelled state is refused" {
  good = idle_table([idle()])
  bad = each(
    Table { ..good, start: "idel" },
    Table { ..good, rows: [Row { ..idle(), to: "idel" }] },
    Table { ..good, endings: [Ending { state: "idel", actions: [] }] },
  )

  expect Machine(bad) fails :unknown_state("idel")
}

test "a misspelled counter or span is refused" {
  expect Machine(idle_table([idle([:add("run", 1)])])) fails :unknown_counter("run")
  expect Machine(idle_table([idle([:open("n")])])) fails :unknown_span("n")
}

test "a name can't be listed twice" {
  good = idle_table([idle()])
  expect Machine(Table { ..good, counters: ["n", "n"] }) fails :repeated_name("n")
  expect Machine(Table { ..good, spans: ["run", "run"] }) fails :repeated_name("run")
}

test "every symbol needs a row" {
  expect Machine(idle_table([Row { ..idle(), on: :between(0, 254) }])) fails :no_row("idle", 255)
  expect Machine(idle_table([])) fails :unknown_state("idle")
}

test "a row that could never count is refused" {
  expect Machine(idle_table([idle(), Row { ..idle(), on: :one_of(['a']) }])) fails :unused_row(1)
  expect Machine(idle_table([Row { ..idle(), on: :between('z', 'a') }, idle()])) fails :unused_row(
    0
  )
}

test "a table's error names the state, row or counter that's at fault, when it isn't the first" {
  busy = Row { from: "busy", on: :other, to: "idle" }
  expect Machine(idle_table([idle(), Row { ..busy, on: :between(0, 6) }])) fails :no_row("busy", 7)
  expect Machine(idle_table([idle(), busy, busy])) fails :unused_row(2)

  heavy = idle_table([idle([:add("n", Int.min_value()), :add("n", -1)])])
  expect Machine(Table { ..heavy, counters: ["m", "n"] }) fails :amount_too_large("n")
}

test "a row's amounts are added up exactly" {
  most = Action.add("n", Int.max_value())
  machine = Machine(idle_table([idle([most, :add("n", 1), :add("n", -2)])]))
  expect machine.step(0, 0).changes.adds == [Add { counter: 0, amount: Int.max_value() - 1 }]
  expect Machine(idle_table([idle([most, :add("n", 1)])])) fails :amount_too_large("n")
}

test "what happens before a symbol comes ahead of what happens after it" {
  machine = Machine(idle_table([idle([:open_after("run"), :close("run"), :discard("run")])]))
  expect machine.step(0, 0).changes.edges.map(edge => edge.edge) == [:close, :discard, :open]
}
