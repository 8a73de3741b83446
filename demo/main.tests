// The numbers of records, fields and unclosed quotes.
fn totals_of(text: Str) -> List<i128> {
  machine = Machine(csv_table())
  var tally = Tally(machine, text.size)
  tally.add(Summary.of(machine, 0, text))
  :final(results) = tally.report() else panic("nothing is missing")
  results.totals.values()
}

test "a quote mark only opens a quoted field at the field's start" {
  expect totals_of("nail,5\" long\nbolt,3\" long\nnut,1\n") == [3, 6, 0]
  expect totals_of("\"a\"b\"c,d\ne\n") == [2, 3, 0]
}
