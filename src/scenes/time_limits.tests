// What happens to players who are late, or silent.
import server/scenarios { wait, write_bytes }
import ../main { with_server }
import ./helpers/clients { receive, send }
import ./helpers/races { both_show_alton, cy_watches_ann_and_bob, write_signs }

test "a silent player can't hold up the race" with scenarios {
  with_server(() => {
    write_signs(["ann", "bob"])
    _ = send("bob", "ready\n")
    wait(5m)
    expect receive("bob").starts_with("ann ran out of time.\n\n== Round 1 of 8 ==")
    wait(1m)
    expect receive("bob").contains("Your turn.")
    wait(20m)
    expect receive("bob").ends_with("ann and bob share the win!\nTo race again, type: start\n")
  })
}

test "players have 90 seconds to take letters back" with scenarios {
  with_server(() => {
    write_signs(["ann"])
    _ = send("ann", "ready\nshow alton\n")
    wait(88s)
    expect receive("ann") == ""
    wait(2s)
    expect receive("ann").starts_with("ann ran out of time.\n\n== Round 2 of 8 ==")
  })
}

test "declining letters too late doesn't cost a turn" with scenarios {
  with_server(() => {
    both_show_alton()
    _ = send("ann", "back 2\n")
    wait(91s)
    for name in ["ann", "bob"] {
      expect receive(name).starts_with("bob ran out of time.\n\n== Round 2 of 8 ==")
    }

    expect send("bob", "keep\n")
      == "Sorry, it's time to ask for a ride. Type: show TOWN, or: pass.\n"
    expect send("bob", "show ton\n").starts_with("bob holds up TON.\n")
    expect receive("ann").starts_with("bob holds up TON.\n")
  })
}

test "talking doesn't lengthen a turn" with scenarios {
  with_server(() => {
    cy_watches_ann_and_bob()
    wait(50s)
    _ = send("ann", "say one moment\n")
    wait(8s)
    expect receive("bob") == "ann says: one moment\n"
    wait(3s)
    for name in ["ann", "bob"] { expect receive(name).starts_with("ann ran out of time.\n") }
  })
}

test "a computer goes on when a person runs out of time, and never does so itself" with scenarios {
  with_server(() => {
    _ = send("ann", "join ann\ninvite easy\nstart\n")
    wait(14m)
    heard = receive("ann")
    expect heard.count("ann ran out of time.") == 9 and heard.count("ran out of time") == 9
    expect heard.count("It's easy-1's turn.") == 8 and heard.contains("easy-1 wins!")
  })
}

test "a stranger may be silent for five minutes, and a player for two hours" with scenarios {
  (line, limit) = each(("help\n", 5m), ("join ann\n", 2h))
  with_server(() => {
    for _ in 0..2 {  // The second line starts the count again.
      expect not write_bytes("ann", line, 1s).is_closed()
      wait(limit - 5s)
      expect receive("ann") == ""
    }

    wait(5s)
    expect receive("ann") == "Sorry, you were silent for too long.\n"
  })
}
