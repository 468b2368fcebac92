// Playing a round: writing a sign, asking for a ride and taking letters back.
import tasks
import server/scenarios
import ../main { with_server }
import ./helpers/clients { receive, send }
import ./helpers/races { ann_gets_ready, ann_rides_to_mar, both_show_alton, write_signs }

// Returns what ann is sent when bob is the last to see to his letters, by typing `line`.
fn heard_of_last(line: Str) -> Text {
  var heard = ""
  with_server(() => {
    both_show_alton()
    _ = send("ann", "back 2\n")
    _ = send("bob", line)
    heard = receive("ann")
  })

  heard
}

test "a round, as the players see it" with scenarios {
  with_server(() => {
    write_signs(["ann", "bob", "cat"])
    for name in ["bob", "cat"] { _ = send(name, "ready\n") }
    expect send("ann", "ready\n").ends_with("""
      == Round 1 of 8 ==
      Pulling up in NOWHERE, for ann, bob, cat:
        red coupe            1 seat   ? > MORE
        rusty tractor        2 seats  ? > ALNE > ?
        blue camper          1 seat   ? > ? > ALTON
      You're in NOWHERE, and your sign is:
        S   M   A   L   R   T   O   E   R   N   S   E   A
        1   2   3   4   5   6   7   8   9  10  11  12  13
      Spells, down the road: MAR TON MORE ALNE ALTON STORE MARNE TORNE MALEN MALTON
      Your turn. Type: show TOWN, or: pass  (60 seconds)

      """)
    expect send("bob", "show alton\n")
      .ends_with("It's ann's turn.  (60 seconds)\nSorry, it isn't your turn.\n")
    expect send("ann", "show alton\n") == "ann holds up ALTON.\nIt's bob's turn.  (60 seconds)\n"
    _ = send("bob", "show 3 4 6 7 10\n")

    report = send("cat", "show malton\n")
    expect report.contains("""
      ann rides the blue camper to ALTON.
      bob is left behind: every car to ALTON is full.
      cat is left behind: no car here goes to MALTON.
      """)
    expect report.contains("Nearest the coast:\n  ann          ALTON    57 miles to go\n  bob ")
    expect receive("ann").contains("""
       (s) (m)  A   L  (r)  T   O  (e) (r)  N  (s) (e) (a)
        1   2   3   4   5   6   7   8   9  10  11  12  13
      Spells, down the road: nothing
      Spells, off your way: TON ALTON
      With a few letters back, it would also spell:
        TORNE    back 9 12
        MALTON   back 2
      Take back up to 3 letters. Type: back NUMBERS, or: keep  (90 seconds)
      """)
    expect send("ann", "back 2 9 12\n").contains("Spells, down the road: TORNE MALTON\n")
    expect receive("cat") == ""
  })
}

test "a bad sign is refused with the reason, and spaces in a good one are dropped" with scenarios {
  with_server(() => {
    _ = send("ann", "join ann\nstart\n")
    expect send("ann", "write mar\n") == "Sorry, a sign has to spell at least 3 towns.\n"
    expect send("ann", "write smal-rtoe\n") == "Sorry, a sign holds up to 14 letters, A to Z.\n"
    expect send("ann", "pass\n")
      == "Sorry, it's time to write your sign. Type: write LETTERS, then: ready.\n"
    expect send("ann", "write smal rtoe rnsea\n") == """
      You're in NOWHERE, and your sign is:
        S   M   A   L   R   T   O   E   R   N   S   E   A
        1   2   3   4   5   6   7   8   9  10  11  12  13
      Spells, down the road: MAR TON MORE ALNE ALTON STORE MARNE TORNE MALEN MALTON
      Write it again, or type: ready

      """
  })
}

test "a bad request is refused with the reason, and doesn't use up the turn" with scenarios {
  with_server(() => {
    ann_gets_ready()
    expect send("ann", "show paris\n") == "Sorry, there's no such town on the map.\n"
    expect send("ann", "show nowhere\n") == "Sorry, your sign can't spell that town now.\n"
    for line in ["show mar ton\n", "show 2 3 15\n"] {
      expect send("ann", line)
        == "Sorry, give letters by the numbers under them, with spaces between.\n"
    }

    expect send("ann", "show 5 3 2\n")
      == "Sorry, those numbers don't spell a town, left to right, in letters you still have.\n"

    report = send("ann", "show 2 3 9\n")
    expect report.starts_with("ann holds up MAR.\n")
    expect report.contains("\nYou're in MAR, and your sign is:\n")
  })
}

test "of players who all grab at one seat, the first in turn gets it" with scenarios {
  with_server(() => {
    names = ["ann", "bob", "cat"]
    write_signs(names)
    transcripts = simulate(only: [], () => tasks.map_index(3, i => {
      var transcript = send(names[i], "ready\n")
      for _ in 0..5 { transcript.add(send(names[i], "show more\n")) }
      transcript
    }))

    for transcript in transcripts {
      expect transcript.count(" rides the ") == 1 and transcript.contains("ann rides the red coupe")
      expect transcript.count("every car to MORE is full") == 2
    }
  })
}

test "a bad choice of letters is refused with the reason, and doesn't use up the chance"
    with scenarios {
  with_server(() => {
    ann_rides_to_mar()
    expect send("ann", "back 1 4 5 6\n") == "Sorry, you get only 3 letters back.\n"
    for line in ["back 2\n", "back 1 1\n", "back 14\n"] {
      expect send("ann", line) == "Sorry, each number has to be a different crossed-out letter's.\n"
    }

    (_, round) = send("ann", "back 12 10\n").cut_text("== Round 2 of 8 ==")
    expect round?.contains("\nSpells, down the road: MARNE\nSpells, off your way: MAR\n") == true
  })
}

test "keep takes no letters back, and uses up the chance" with scenarios {
  with_server(() => {
    both_show_alton()
    expect send("ann", "keep\n") == """
      You're in ALTON, and your sign is:
       (s) (m)  A   L  (r)  T   O  (e) (r)  N  (s) (e) (a)
        1   2   3   4   5   6   7   8   9  10  11  12  13
      Spells, down the road: nothing
      Spells, off your way: TON ALTON

      """
    expect receive("bob") == ""
    expect send("ann", "back 2\n") == "Sorry, it isn't your turn.\n"
  })
}

test "pass is refused while letters are being taken back" with scenarios {
  with_server(() => {
    both_show_alton()
    expect send("bob", "pass\n")
      == "Sorry, it's time to take letters back. Type: back NUMBERS, or: keep.\n"
    expect receive("ann") == ""
    expect send("bob", "back 2\n").contains("Spells, down the road: TON ALTON MALTON\n")
  })
}

test "the next round begins the same way after keep as after back" with scenarios {
  heard = heard_of_last("keep\n")
  expect heard.ends_with("It's bob's turn.  (60 seconds)\n") and heard == heard_of_last("back 2\n")
}
