import /src/state { Cell }

// This is `walks_skip_nothing`, which the proof that no cell is left out assumes of the store.
test "a walk skips no later record" (table: Text, field: Text, after: Text, drawn: List<Text>) {
  var records = (drawn + drawn.map(more => after + more)).sorted()
  records.dedup()
  var state = State {}
  for record in records {
    state.cells.put((table, field, record), Cell { text: "" })
    state.cells.put((table, field + "+", record), Cell { text: "" })
  }

  expect next_in_field(state, table, field, after, batch_size)
    == records.filter(record => after < record).first_items(batch_size)
}
