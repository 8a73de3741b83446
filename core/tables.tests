test "an error's message gives the name or row that's at fault" {
  expect "{TableError.unknown_state("a")}" == `the state "a" has no rows`
  expect "{TableError.unknown_counter("a")}" == `"a" isn't one of the table's counters`
  expect "{TableError.unknown_span("a")}" == `"a" isn't one of the table's spans`
  expect "{TableError.repeated_name("a")}" == `the name "a" is listed twice`
  expect "{TableError.no_row("a", 10)}" == `the state "a" has no row for the symbol 10`
  expect "{TableError.unused_row(2)}" == "rows[2] is never the first to match a symbol"
  expect "{TableError.amount_too_large("a")}" == `what one step adds to "a" doesn't fit in an Int`
}

test "a strict reader refuses a table with a misspelled field" {
  written = `{"start":"a","rows":[{"from":"a","on":"other","to":"a","actions":[]}]}`
  expect json.decode_strict<Table>(written) succeeds
  expect json.decode_strict<Table>(written.replace("actions", "action")) fails json.Error { .. }
}
