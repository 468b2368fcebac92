// What `say` sends, and to whom.
import tasks
import server/scenarios { write_bytes }
import ../main { with_server }
import ./helpers/clients { join, receive, send }
import ./helpers/races { cy_watches_ann_and_bob }

test "a remark reaches the speaker's room, and isn't kept" with scenarios {
  with_server(() => {
    join(["ann", "bob"], "diner")
    join(["cy"], "layby")
    expect send("ann", "say Ready when YOU are!\n") == "ann says: Ready when YOU are!\n"
    expect receive("bob") == "ann says: Ready when YOU are!\n"
    expect receive("cy") == ""
    expect send("dee", "join dee diner\n").ends_with(
      "help\nWelcome, dee. By the road: ann, bob, dee.\nOnce everyone is here, type: start\n"
    )
  })
}

test "a remark is tidied, and never taken for a command" with scenarios {
  with_server(() => {
    join(["ann", "bob"])
    _ = send("ann", "SAY   well,\t maybe  \r\n")
    expect receive("bob") == "ann says: well, maybe\n"
    for words in ["quit", "/ HTTP/1.1", "bob says: hi", "x".repeat(70)] {
      expect not write_bytes("ann", "say {words}\n", 1s).is_closed()
      expect receive("bob") == "ann says: {words}\n"
    }
  })
}

test "a long remark comes as lines of 80 characters at most, and each names its speaker"
    with scenarios {
  dots = ".".repeat(70)
  xs = "x".repeat(70)
  six = "hitchhiker ".repeat(6).trim_end()
  cases: List<(Text, List<Text>)> = [
    ("{dots}bob says: I give up", [dots, "bob says: I give up"]),
    (xs, [xs]),
    ("x".repeat(200), [xs, xs, "x".repeat(60)]),
    ("{six} hitchhiker", [six, "hitchhiker"]),
    ("{xs} ok", [xs, "ok"]),
  ]
  with_server(() => {
    join(["ann", "bob"])
    for (speaker, listener) in [("ann", "bob"), ("bob", "ann")] {
      for (words, pieces) in cases {
        lines = pieces.map(piece => "{speaker} says: {piece}\n").join("")
        expect send(speaker, "say {words}\n") == lines
        expect receive(listener) == lines
      }
    }
  })
}

test "only the speaker learns of a bad remark, and only an overlong line ends their connection"
    with scenarios {
  with_server(() => {
    join(["ann", "bob"])
    for rest in [
      "",
      " café",
      " " + "x".repeat(201),
      " " + "x".repeat(1000),
      " \u{1b}[2Khi",
      " hi\rbob wins!",
      "\rhi",
      " hi\r\r",
    ] {
      expect send("ann", "say{rest}\n")
        == "Sorry, say 1 to 200 plain letters, digits or punctuation marks.\n"
    }

    expect write_bytes("ann", concat(["say hi", [0x9b], "\n"]), 1s)
      .bytes()
      .starts_with("Sorry, say")
    expect receive("bob") == ""
    expect write_bytes("ann", "x".repeat(1100) + "\n", 1s).is_closed()
  })
}

test "a stranger can't talk, and computers don't answer" with scenarios {
  with_server(() => {
    _ = receive("ann")  // the greeting
    for line in ["say hello\n", "say\n", "say café\n"] {
      expect send("ann", line) == "Sorry, you haven't joined yet. Type: join NAME [ROOM].\n"
    }

    expect send("ann", "join ann\n" + "invite easy\n".repeat(5)).ends_with("easy-5 walks up.\n")
    expect send("ann", "say hello\n") == "ann says: hello\n"
  })
}

test "talking needs no turn and uses none, and watchers hear it" with scenarios {
  with_server(() => {
    cy_watches_ann_and_bob()
    both = "bob says: go on\nann says: thinking\n"
    expect send("bob", "say go on\n") == "bob says: go on\n"
    expect send("ann", "say thinking\n") == both
    expect receive("bob") == "ann says: thinking\n" and receive("cy") == both
    expect send("ann", "who\n").ends_with("Yet to act: ann, bob.\n")

    _ = send("ann", "show alton\n")
    for report in [send("bob", "pass\n"), receive("ann"), receive("cy")] {
      expect report.contains("\nann rides the blue camper to ALTON.\n")
    }
  })
}

test "when everyone talks at once, they all hear the same, in the order it was said"
    with scenarios {
  with_server(() => {
    join(["p0", "p1", "p2", "p3"])
    heard = simulate(only: [], () => tasks.map_index(4, i => send("p{i}", "say 1\nsay 2\nsay 3\n")))
    whole = List.filled_by(4, i => heard[i] + receive("p{i}"))
    for i in 0..4 {
      expect whole[i] == whole[0]
      expect whole[0].lines().filter_map(line => line.strip_prefix("p{i} says: "))
        == ["1", "2", "3"]
    }
  })
}
