// Joining and leaving a room, and what its people are told of that.
import tasks
import server/scenarios { close }
import ../main { with_server }
import ./helpers/clients { join, receive, send }
import ./helpers/races { write_signs }

test "players hear who comes and goes in their own room only" with scenarios {
  with_server(() => {
    expect receive("ann").starts_with("ANYWHERE WILL DO")
    expect send("ann", "\r\njoin Ann\r\n").starts_with("Welcome, ann. By the road: ann.\n")
    expect send("bob", "join bob\n").contains("By the road: ann, bob.\n")
    expect send("other", "join ann diner\n").contains("By the road: ann.\n")
    expect send("bob", "quit\n") == "Safe travels.\n"
    expect receive("ann") == "bob walks up.\nbob has gone home.\n"
    expect receive("other") == ""
  })
}

test "a dropped connection frees its name" with scenarios {
  with_server(() => {
    _ = send("first", "join ann\n")
    expect send("second", "join ann\n").ends_with("someone in that room has that name.\n")
    close("first")
    _ = receive("second")
    expect send("second", "join ann\n").starts_with("Welcome, ann.")
    expect send("second", "join bob\n") == "Sorry, you've already joined a room.\n"
  })
}

test "of eight who join at once, six get in" with scenarios {
  with_server(() => {
    replies = simulate(only: [], () => tasks.map_index(8, i => send("p{i}", "join p{i}\n")))
    expect replies.count(reply => reply.contains("Welcome")) == 6
    expect replies.count(reply => reply.contains("has 6 hitchhikers already")) == 2
  })
}

test "cars aren't said to wait for someone who has gone home" with scenarios {
  with_server(() => {
    write_signs(["ann", "bob"])
    for (name, lines) in [
      ("ann", "ready\n"),
      ("bob", "ready\n"),
      ("ann", "show alton\n"),
      ("bob", "pass\n"),
      ("ann", "keep\nquit\n"),
    ] {
      _ = send(name, lines)
    }

    _ = receive("bob")
    expect send("bob", "cars\n").lines().filter(line => line.starts_with("Pulling up"))
      == ["Pulling up in NOWHERE, for bob:", "Pulling up in ALTON, where nobody is waiting:"]
  })
}

test "a race that everyone has left has no standings" with scenarios {
  with_server(() => {
    write_signs(["ann"])
    join(["eve"])
    _ = send("ann", "quit\n")
    expect receive("eve") == """
      ann has gone home.

      == Finish ==
      Every hitchhiker has gone home.
      To race again, type: start

      """
  })
}
