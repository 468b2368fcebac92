// Lots of chatter: whoever keeps up gets an ordinary amount whole, and no amount costs anyone their
// turn, their race or their place.
import net
import tasks
import server/scenarios { close, wait }
import ../main { with_server }
import ./helpers/chatter {
  Flood, bobs_long_remark, fill_sockets_with_talk, fill_sockets_with_visits,
  flood_without_filling_sockets,
}
import ./helpers/clients { catch_up, join, join_by_socket, receive, send }
import ./helpers/races { race_of_passes, write_signs }

// Reads 500 bytes every tenth of a second, and returns when `wanted` was read.
fn read_slowly(socket: net.Conn, wanted: Str) -> MonotonicTime {
  var bytes = List<u8>()
  while not bytes.last_items(1000).contains(wanted) {
    _ = tasks.sleep(100ms)
    expect Net.read(socket, edit bytes, 500) is :ok(_)
  }

  Clock.monotonic()
}

// Returns all that ann finds when she reads at last, from the first race on.
fn twenty_unread_races(make_chatter: fn()) -> Text {
  var heard = ""
  with_server(() => {
    ann = join_by_socket("ann")
    join(["bob"])
    make_chatter()
    _ = send("bob", "invite sharp\n".repeat(4))
    for _ in 0..20 { _ = race_of_passes(["bob", "ann"], anns_socket: ann) }
    heard = catch_up(ann)
    expect heard.count("== Finish ==") == 20
    ann.add("who\n")
    expect catch_up(ann) == "By the road: ann, bob, sharp-1, sharp-2, sharp-3, sharp-4.\n"
  })

  heard.cut_text("== Write your signs ==").1 else panic("no race began")
}

test "thirty remarks at once, and then two a second, all arrive in order" with scenarios {
  with_server(() => {
    join(["ann", "bob"])
    remarks = List.filled_by(40, number => number.zero_pad(200))
    var echo = send("bob", remarks[..30].map(words => "say {words}\n").join(""))
    for words in remarks[30..] {
      wait(400ms)  // A send takes the other 100.
      echo.add(send("bob", "say {words}\n"))
    }

    pieces = remarks.flat_map(words => words.bytes.chunks(70).map(piece => piece.utf8_lossy()))
    expect echo == pieces.map(piece => "bob says: {piece}\n").join("")
    expect receive("ann") == echo
  })
}

test "someone who keeps up is told of every visit, when fifteen come at once" with scenarios {
  with_server(() => {
    join(["ann"])
    for _ in 0..200 {
      _ = tasks.map_index(5, i => {
        for _ in 0..3 {
          _ = send("p{i}", "join troublemake{i}\nquit\n")
          close("p{i}")
        }
      })

      news = receive("ann")
      expect news.count(" walks up.\n") == 15 and news.count(" has gone home.\n") == 15
      wait(15s)
    }
  })
}

test "after a flood, a slow reader learns of her turn within five seconds" with scenarios {
  set_time_limit(120s)
  kind = each(Flood.all)
  with_server(() => {
    ann = join_by_socket("ann")
    join(["bob"])
    (prompted_at, ready_at) = tasks.all(
      () => read_slowly(ann, "Your turn."),
      () => {
        if kind is not :talk { flood_without_filling_sockets(kind) }
        _ = send("bob", "start\n")
        ann.add("write smalrtoernsea\nready\n")
        if kind is :talk { flood_without_filling_sockets(kind) }
        now = Clock.monotonic()
        expect send("bob", "ready\n").contains("bob is ready.\n")
        now
      },
    )

    expect prompted_at - ready_at <= 5s
    ann.add("show alton\n")
    wait(1s)
    _ = send("bob", "pass\n")
    expect catch_up(ann).contains("\nann rides the blue camper to ALTON.\n")
  })
}

test "after any flood, someone who isn't reading still gets twenty races whole" with scenarios {
  set_time_limit(120s)
  in_silence = twenty_unread_races(() => {})
  for kind in Flood.all {
    expect twenty_unread_races(() => flood_without_filling_sockets(kind)) == in_silence
  }

  expect twenty_unread_races(fill_sockets_with_talk) == in_silence
}

test "someone who stops reading misses remarks, but not their race" with scenarios {
  with_server(() => {
    join(["ann", "bob"])
    fill_sockets_with_talk()
    opening = send("bob", "start\n")
    fill_sockets_with_talk()

    backlog = receive("ann")
    expect backlog.replace(bobs_long_remark, "") == opening
    expect opening.contains("== Write your signs ==")
      and 300 < backlog.count(bobs_long_remark) < 1000
    expect send("ann", "ready\n") == "ann is ready.\n"
  })
}

test "a stranger who keeps coming and going can't cost a slow reader the race" with scenarios {
  with_server(() => {
    write_signs(["ann"])
    fill_sockets_with_visits(3000)  // They would fill hers, if she were told of them.
    expect receive("ann").last_bytes(40) == ""
    expect send("ann", "ready\n").contains("Your turn.")
  })
}

test "a stranger who keeps coming and going can't throw anyone out between races" with scenarios {
  pause = each(30s, 110m)
  with_server(() => {
    join(["ann"])
    fill_sockets_with_visits(4000)
    wait(pause)
    _ = send("bob", "join bob\nstart\n")

    backlog = receive("ann")
    expect backlog.lines().last() == "Type: write LETTERS, then: ready  (300 seconds)"
    expect backlog.contains("\n== Write your signs ==\n") and backlog.contains("[NOWHERE 124]")
    expect send("ann", "ready\n") == "ann is ready.\n"
    expect send("ann", "who\n").starts_with("By the road: ann, bob.\n")
  })
}

test "inviting and dismissing computers can't throw anyone out" with scenarios {
  with_server(() => {
    join(["ann", "bob"])
    for _ in 0..24 {  // Each time around is worth 9,750 bytes of notices.
      expect send("bob", "invite easy\ndismiss easy-1\n".repeat(250))
        == "easy-1 walks up.\neasy-1 has gone home.\n".repeat(250)
      wait(10s)
    }

    _ = send("bob", "invite sharp\nstart\n")
    backlog = receive("ann")
    expect backlog.contains("\n== Write your signs ==\n")
    expect backlog.ends_with("\nsharp-1 is ready.\n")
    expect send("ann", "ready\n") == "ann is ready.\n"
  })
}
