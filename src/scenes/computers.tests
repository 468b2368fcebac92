// Computer hitchhikers: how they come and go, and then how they race.
import tasks
import server/scenarios
import ../main { with_server }
import ./helpers/clients { join, receive, send }
import ./helpers/races { race_of_passes }

const room_is_full = "Sorry, that room has 6 hitchhikers already. Try: join NAME ROOM.\n"

// All that ann is told of a sharp computer, in a race in which she writes `letters` and passes.
fn news_of_sharp(letters: Str) -> List<Text> {
  var heard = ""
  with_server(() => {
    heard =
      send("ann", "join ann\ninvite sharp\nstart\nwrite {letters}\nready\n" + "pass\n".repeat(8))
  })

  heard.lines().filter(line => line.contains("sharp-1")).map(line => copy line)
}

test "only someone who joins an empty room is told how to get company" with scenarios {
  with_server(() => {
    expect send("ann", "join ann\n").ends_with("""
      Welcome, ann. By the road: ann.
      Once everyone is here, type: start
      For company, type: invite easy, or: invite sharp

      """)
    expect send("bob", "join bob\n").ends_with("ann, bob.\nOnce everyone is here, type: start\n")
  })
}

test "a computer gets the lowest number that no other has" with scenarios {
  with_server(() => {
    join(["ann"])
    expect send("ann", "invite easy\ninvite sharp\n") == "easy-1 walks up.\nsharp-2 walks up.\n"
    expect send("ann", "dismiss easy-1\n") == "easy-1 has gone home.\n"
    expect send("ann", "invite sharp\nwho\n")
      == "sharp-1 walks up.\nBy the road: ann, sharp-2, sharp-1.\n"
  })
}

test "a bad invite or dismiss is refused, and nobody else is told" with scenarios {
  with_server(() => {
    join(["ann", "bob"])
    expect send("ann", "invite easy\n") == "easy-1 walks up.\n"
    expect receive("bob") == "easy-1 walks up.\n"
    for line in ["invite\n", "invite hard\n"] {
      expect send("ann", line) == "Sorry, invite whom? Type: invite easy, or: invite sharp.\n"
    }

    for line in ["dismiss bob\n", "dismiss easy-2\n"] {
      expect send("ann", line) == "Sorry, there's no such computer hitchhiker here.\n"
    }

    expect receive("bob") == ""
    expect send("cy", "join easy-2\n").ends_with("each up to 12 letters or digits.\n")
    expect send("cy", "invite easy\n").starts_with("Sorry, you haven't joined yet.")
    expect send("bob", "dismiss easy-1\n") == "easy-1 has gone home.\n"
    expect send("ann", "who\n") == "easy-1 has gone home.\nBy the road: ann, bob.\n"
  })
}

test "in a full room, a bad level is still refused as one" with scenarios {
  with_server(() => {
    _ = send("ann", "join ann\n" + "invite easy\n".repeat(5))
    expect send("ann", "invite easy\n") == "Sorry, this room has 6 hitchhikers already.\n"
    expect send("ann", "invite hard\n")
      == "Sorry, invite whom? Type: invite easy, or: invite sharp.\n"
  })
}

test "a person displaces the latest computer, but only between races" with scenarios {
  with_server(() => {
    expect send("ann", "join ann\n" + "invite easy\n".repeat(6))
      .ends_with("easy-5 walks up.\nSorry, this room has 6 hitchhikers already.\n")
    expect send("bob", "join ann\n").ends_with("someone in that room has that name.\n")
    expect send("ann", "who\n") == "By the road: ann, easy-1, easy-2, easy-3, easy-4, easy-5.\n"

    expect send("bob", "join bob\n")
      .starts_with("Welcome, bob. By the road: ann, easy-1, easy-2, easy-3, easy-4, bob.\n")
    expect receive("ann") == "easy-5 has gone home.\nbob walks up.\n"

    _ = send("bob", "start\n")
    _ = receive("ann")
    expect send("cy", "join cy\n").ends_with(room_is_full)
    expect send("bob", "invite easy\n") == "Sorry, a race is already on.\n"
    expect send("bob", "invite hard\n").starts_with("Sorry, invite whom?")
    expect receive("ann") == "" and receive("bob") == ""
  })
}

test "when people join and invite all at once, the people get the places" with scenarios {
  with_server(() => {
    _ = simulate(
      only: [],
      () => tasks.map_index(4, i => send("p{i}", "join p{i}\n" + "invite easy\n".repeat(3))),
    )
    roll_call = send("p0", "who\n").lines().last() else panic("who has no reply")
    expect roll_call.count(" p") == 4 and roll_call.count(" easy-") == 2
  })
}

test "a round against a sharp computer, as the player sees it" with scenarios {
  var alone = ""
  with_server(() => {
    join(["ann"])
    alone = send("ann", "start\n")
  })

  with_server(() => {
    _ = send("ann", "join ann\ninvite sharp\n")
    expect send("ann", "start\n") == alone + "sharp-1 is ready.\n"
    expect send("ann", "write smalrtoernsea\nready\n").contains("""
      Pulling up in NOWHERE, for ann, sharp-1:
        red coupe            1 seat   ? > MORE
        rusty tractor        2 seats  ? > ALNE > ?
        blue camper          1 seat   ? > ? > ALTON
      """)

    report = send("ann", "show alton\n")
    expect report.starts_with(
      "ann holds up ALTON.\nIt's sharp-1's turn.  (60 seconds)\nsharp-1 holds up "
    )
    expect report.contains("\nann rides the blue camper to ALTON.\n")

    round = send("ann", "back 2\n")
    expect round.contains("== Round 2 of 8 ==") and round.contains("\nsharp-1 holds up ")
    expect round.ends_with("Your turn. Type: show TOWN, or: pass  (60 seconds)\n")
  })
}

test "a computer has its place in the order of turns, and only its sign is shown" with scenarios {
  with_server(() => {
    _ = send("ann", "join ann\ninvite easy\n")
    join(["bob"])
    for first_turn in ["Your turn.", "It's easy-1's turn.", "It's bob's turn."] {
      lines = race_of_passes(["ann", "bob"]).lines()
      expect lines
          .first_where(line => line.contains(" turn.  (") or line.starts_with("Your turn."))
          ?.starts_with(first_turn)
        == true

      [shown] = lines.filter(line => line.contains("sign was")) else panic("one sign is shown")
      expect shown.starts_with("easy-1's sign was ")
      spelled = shown.words().list()[4..].map(town => "{town}.")
      held_up = lines.filter_map(line => line.strip_prefix("easy-1 holds up "))
      expect 3 <= spelled.size <= 6
      expect not held_up.is_empty() and held_up.all(town => spelled.has(town))
    }
  })
}

test "a computer plays the same whatever is on my sign" with scenarios {
  news = news_of_sharp("smalrtoernsea")
  for start in ["sharp-1 holds up ", "sharp-1 rides ", "sharp-1's sign was "] {
    expect news.any(line => line.starts_with(start))
  }

  expect news == news_of_sharp("marlton")
}

test "a computer plays the race out for a watcher, and goes when the last person does"
    with scenarios {
  with_server(() => {
    expect send("ann", "join ann\ninvite easy\nstart\nready\n").contains("Your turn.")
    join(["bob"])
    expect send("bob", "invite sharp\ndismiss easy-1\n")
      == "Sorry, a race is already on.\n".repeat(2)
    expect receive("ann") == ""

    _ = send("ann", "quit\n")
    rest = receive("bob")
    expect rest.starts_with(
      "ann has gone home.\nIt's easy-1's turn.  (60 seconds)\neasy-1 holds up"
    )
    expect rest.lines().last_items(3) is ["easy-1 wins!", sign, "To race again, type: start"]
      and sign.starts_with("easy-1's sign was ")
    _ = send("bob", "quit\n")
    expect send("cy", "join cy\n").contains("By the road: cy.\n")
  })
}
