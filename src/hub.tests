const ann = Player { room: "layby", name: "ann" }
const bob = Player { room: "layby", name: "bob" }

test "nothing is kept once everyone has left" {
  var state = Hub { rng: random.new(1) }, tx = Tx.for_test()
  for player in [ann, bob] { state.join(edit tx, player) }
  for player in [ann, bob] { state.leave(edit tx, player) }
  expect state.rooms.is_empty() and state.outboxes.is_empty()
}

test "nor are the computers, even in the middle of a race" {
  var state = Hub { rng: random.new(1) }, tx = Tx.for_test()
  state.join(edit tx, ann)
  state.obey(edit tx, ann, :invite(:easy))
  if each(true, false) { state.obey(edit tx, ann, :start) }
  state.leave(edit tx, ann)
  expect state.rooms.is_empty() and state.outboxes.is_empty()
}

test "the outbox of a player who reads nothing stops growing" {
  var state = Hub { rng: random.new(1) }, tx = Tx.for_test()
  state.join(edit tx, ann)
  _ = state.take_outbox(ann)
  page = "x".repeat(40_000)
  for _ in 0..3 {
    state.deliver(edit tx, "layby", [Notice { to: "ann", text: page }])
  }

  expect state.take_outbox(ann)
    == Outbox { text: "{page}\nSorry, you fell too far behind.\n", is_last: true }
}

fn Hub.come_and_go(edit self, name: Str, visits: Int) {
  var tx = Tx.for_test()
  for _ in 0..visits {
    @join(edit tx, Player { room: "layby", name })
    @leave(edit tx, Player { room: "layby", name })
  }
}

// ann reads nothing while a stranger comes and goes, before and after a race that bob gives up.
fn unread_after(name: Str, visits: Int) -> Outbox {
  var state = Hub { rng: random.new(1) }, tx = Tx.for_test()
  for player in [ann, bob] { state.join(edit tx, player) }
  state.come_and_go(name, visits)
  state.obey(edit tx, bob, :start)
  state.leave(edit tx, bob)
  state.obey(edit tx, ann, :play(:ready))
  for _ in 0..8 { state.obey(edit tx, ann, :play(:pass)) }
  state.come_and_go(name, visits)
  state.obey(edit tx, ann, :look(:who))
  state.take_outbox(ann)
}

test "a slow reader misses nothing but visits, and only so many are kept" {
  name = each("x", "troublemaker")
  quiet = unread_after(name, 0)
  expect quiet.text.contains("\nbob has gone home.\n") and quiet.text.contains("ann wins!")

  crowded = unread_after(name, each(1, 5000))
  expect crowded.text.replace("{name} walks up.\n", "").replace("{name} has gone home.\n", "")
    == quiet.text
  expect not crowded.is_last and crowded.text.size <= quiet.text.size + (64 << 10)
}
