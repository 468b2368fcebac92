// These tests run the real main on a simulated network and clock.
import tasks
import server/scenarios { checkpoint, close, send_sigterm, write_bytes }

fn with_server(scenario: fn()) {
  scenarios.run(main, settings: ["--listen", "127.0.0.1:8090"], scenario)
}

// Sends text on the named connection, which stays open, and returns what arrives within a second.
fn send(connection: Str, text: Str) -> Text {
  write_bytes(connection, text, 1s).bytes().utf8_lossy()
}

fn receive(connection: Str) -> Text { send(connection, "") }

test "players hear who comes and goes in their own room only" with scenarios {
  with_server(() => {
    expect receive("ann").starts_with("ANYWHERE WILL DO")
    expect send("ann", "\r\njoin Ann\r\n").starts_with("Welcome, ann. By the road: ann.\n")
    expect send("bob", "join bob\n").contains("By the road: ann, bob.\n")
    expect send("other", "join ann diner\n").contains("By the road: ann.\n")
    expect send("bob", "quit\n") == "Safe travels.\n"
    expect receive("ann") == "bob walks up.\nbob has gone home.\n"
    expect receive("other") == ""
  })
}

test "a dropped connection frees its name" with scenarios {
  with_server(() => {
    _ = send("first", "join ann\n")
    expect send("second", "join ann\n").ends_with("someone in that room has that name.\n")
    close("first")
    _ = receive("second")
    expect send("second", "join ann\n").starts_with("Welcome, ann.")
    expect send("second", "join bob\n") == "Sorry, you've already joined a room.\n"
  })
}

test "nonsense closes a stranger's connection, but not a player's" with scenarios {
  with_server(() => {
    expect write_bytes("stranger", "EHLO there\njoin eve\n", 1s).is_closed()
    expect send("ann", "join ann\n").contains("By the road: ann.\n")
    expect not write_bytes("ann", "thumb\n", 1s).is_closed()
    expect send("ann", "x".repeat(300)) == "Sorry, that line is too long.\n"
  })
}

test "of eight who join at once, six get in" with scenarios {
  with_server(() => {
    replies = simulate(only: [], () => tasks.map_index(8, i => send("p{i}", "join p{i}\n")))
    expect replies.count(reply => reply.contains("Welcome")) == 6
    expect replies.count(reply => reply.contains("has 6 hitchhikers already")) == 2
  })
}

test "a shutdown doesn't wait for an idle player" with scenarios {
  with_server(() => {
    _ = send("ann", "join ann\n")
    since = checkpoint()
    send_sigterm()
    expect since.exit_codes() == [0]
    expect checkpoint().at - since.at < 1000
  })
}
