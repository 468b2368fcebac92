const ann = Player { room: "layby", name: "ann" }
const bob = Player { room: "layby", name: "bob" }

test "nothing is kept once everyone has left" {
  var state = Hub { rng: random.new(1) }, tx = Tx.for_test()
  for player in [ann, bob] { state.join(edit tx, player) }
  for player in [ann, bob] { state.leave(edit tx, player) }
  expect state.rooms.is_empty() and state.outboxes.is_empty()
}

test "nor are the computers, even in the middle of a race" {
  var state = Hub { rng: random.new(1) }, tx = Tx.for_test()
  state.join(edit tx, ann)
  state.obey(edit tx, ann, :invite(:easy))
  if each(true, false) { state.obey(edit tx, ann, :start) }
  state.leave(edit tx, ann)
  expect state.rooms.is_empty() and state.outboxes.is_empty()
}

test "the outbox of a player who reads nothing stops growing" {
  var state = Hub { rng: random.new(1) }, tx = Tx.for_test()
  state.join(edit tx, ann)
  _ = state.take_outbox(ann)
  page = "x".repeat(160_000)
  for _ in 0..4 {
    state.deliver(edit tx, "layby", [Notice { to: "ann", text: page }], Clock.monotonic())
  }

  expect state.take_outbox(ann)
    == Batch { text: "{page}\n{page}\nSorry, you fell too far behind.\n", is_last: true }
}

fn Hub.come_and_go(edit self, name: Str, visits: Int) {
  var tx = Tx.for_test()
  for _ in 0..visits {
    @join(edit tx, Player { room: "layby", name })
    @leave(edit tx, Player { room: "layby", name })
    _ = tasks.sleep(1s)  // This is no flood, so only a full outbox skips any.
  }
}

// ann reads nothing while a stranger comes and goes, before and after a race that bob gives up.
fn unread_after(name: Str, visits: Int) -> Batch {
  var state = Hub { rng: random.new(1) }, tx = Tx.for_test()
  for player in [ann, bob] { state.join(edit tx, player) }
  state.come_and_go(name, visits)
  state.obey(edit tx, bob, :start)
  state.leave(edit tx, bob)
  state.obey(edit tx, ann, :play(:ready))
  for _ in 0..8 { state.obey(edit tx, ann, :play(:pass)) }
  state.come_and_go(name, visits)
  state.obey(edit tx, ann, :look(:who))
  state.take_outbox(ann)
}

test "a slow reader misses nothing but visits, and only so many are kept" {
  name = each("x", "troublemaker")
  quiet = unread_after(name, 0)
  expect quiet.text.contains("\nbob has gone home.\n") and quiet.text.contains("ann wins!")

  crowded = unread_after(name, each(1, 5000))
  expect crowded.text.replace("{name} walks up.\n", "").replace("{name} has gone home.\n", "")
    == quiet.text
  expect not crowded.is_last and crowded.text.size <= quiet.text.size + (64 << 10)
}

// With the longest name, this is a remark that takes the most lines and bytes to send.
const longest_remark = "a {"x".repeat(62)} {"x".repeat(62)} {"x".repeat(62)} {"x".repeat(9)}"

type Chatter = long_remark | short_remark | computer | visit | noisy_visit

// Has `host` or a stranger make the chatter, and returns how many remarks and pieces of news it is.
fn Hub.chatter(edit self, kind: Chatter, host: Player) -> Int {
  var tx = Tx.for_test()
  match kind {
    :long_remark | :short_remark => {
      @obey(edit tx, host, :say(if kind is :long_remark { longest_remark } else { "x" }))
      1
    }
    :computer => {
      @obey(edit tx, host, :invite(:easy))
      @obey(edit tx, host, :dismiss("easy-1"))
      2
    }
    :visit | :noisy_visit => {
      stranger = Player { room: "layby", name: "troublemaker" }
      @join(edit tx, stranger)
      if kind is :noisy_visit { @obey(edit tx, stranger, :say(longest_remark)) }
      @leave(edit tx, stranger)
      if kind is :noisy_visit { 3 } else { 2 }
    }
  }
}

const talker = Player { room: "layby", name: "blatherskite" }

type BurstSize = Int where 1 <= it <= 150
type BurstCount = Int where 1 <= it <= 20
type Pause = Duration where 0s <= it <= 3s

// The same burst of chatter, several times over, with a pause before each.
data Spell { kind: Chatter, is_anns: Bool, size: BurstSize, count: BurstCount, pause: Pause }

test "whatever the chatter, at 5 KB a second my turn is at most five seconds' reading away" (
  spells: [Spell; 3],
) {
  set_time_limit(120s)
  var state = Hub { rng: random.new(1) }, tx = Tx.for_test(), unread = 0
  for player in [ann, talker] { state.join(edit tx, player) }
  for spell in spells {
    for _ in 0..spell.count {
      _ = tasks.sleep(spell.pause)
      unread = max(0, unread - 5 * spell.pause.ms())
      for _ in 0..spell.size {
        _ = state.chatter(spell.kind, if spell.is_anns { ann } else { talker })
        unread += state.take_outbox(ann).text.size  // A socket accepts far more than she reads.
        _ = state.take_outbox(talker)
      }
    }
  }

  state.obey(edit tx, talker, :start)
  state.obey(edit tx, ann, :play(:write("SMALRTOERNSEA")))
  for player in [ann, talker] { state.obey(edit tx, player, :play(:ready)) }
  rest = state.take_outbox(ann).text
  expect rest.contains("Your turn.")
  expect unread + rest.size <= 5 * 5000
}

test "whoever keeps up misses no ordinary chatter, even just after a flood" {
  kind = each(Chatter.all)
  var state = Hub { rng: random.new(1) }, tx = Tx.for_test()
  for player in [talker, ann] { state.join(edit tx, player) }
  _ = state.take_outbox(ann)
  pieces = state.chatter(kind, talker)
  once = state.take_outbox(ann).text
  for _ in 1..30 / pieces { _ = state.chatter(kind, talker) }
  expect not once.is_empty() and state.take_outbox(ann).text == once.repeat(30 / pieces - 1)

  for _ in 0..each(0, 2000) { _ = state.chatter(kind, talker) }
  _ = state.take_outbox(ann)
  for _ in 0..500 {
    _ = tasks.sleep(500ms * pieces)
    _ = state.chatter(kind, talker)
    expect state.take_outbox(ann).text == once
  }
}

test "a watcher's flood costs the racers none of their own talk" {
  var state = Hub { rng: random.new(1) }, tx = Tx.for_test()
  state.join(edit tx, ann)
  state.obey(edit tx, ann, :start)
  _ = state.take_outbox(ann)
  for _ in 0..200 { _ = state.chatter(:noisy_visit, ann) }
  for _ in 0..30 { state.obey(edit tx, ann, :say("all quiet")) }
  expect state.take_outbox(ann).text == "ann says: all quiet\n".repeat(30)
}
