const ann = Player { room: "layby", name: "ann" }
const bob = Player { room: "layby", name: "bob" }

test "nothing is kept once everyone has left" {
  var state = Hub { rng: random.new(1) }, tx = Tx.for_test()
  for player in [ann, bob] { state.join(edit tx, player) }
  for player in [ann, bob] { state.leave(edit tx, player) }
  expect state.rooms.is_empty() and state.outboxes.is_empty()
}

test "the outbox of a player who reads nothing stops growing" {
  var state = Hub { rng: random.new(1) }, tx = Tx.for_test()
  state.join(edit tx, ann)
  _ = state.take_outbox(ann)
  page = "x".repeat(40_000)
  for _ in 0..3 {
    state.deliver(edit tx, "layby", [Notice { to: "ann", text: page }])
  }

  expect state.take_outbox(ann)
    == Outbox { text: "{page}\nSorry, you fell too far behind.\n", is_last: true }
}
