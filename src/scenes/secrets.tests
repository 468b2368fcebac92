// What a player may look at, and what nobody else learns from it.
import server/scenarios
import ../main { with_server }
import ./helpers/clients { receive, send }
import ./helpers/races { write_signs }

// Plays a round, and returns every byte that bob and a watcher are sent. ann's lines are her own.
fn overheard(writing: Str, asking: Str, taking_back: Str) -> Text {
  var heard = ""
  with_server(() => {
    write_signs(["ann", "bob"])
    heard.add(send("eve", "join eve\n"))
    for (name, lines) in [
      ("ann", writing),
      ("bob", "ready\n"),
      ("ann", asking),
      ("bob", "show mar\n"),
      ("ann", taking_back),
      ("bob", "keep\n"),
    ] {
      reply = send(name, lines)
      if name == "bob" { heard.add(reply) }
      for other in ["bob", "eve"] { heard.add(send(other, "sign\nmap\ncars\nwho\n")) }
    }
  })

  heard
}

test "a player can look around at any time, and nobody else is told" with scenarios {
  with_server(() => {
    write_signs(["ann", "bob"])
    expect send("ann", "cars\n") == "No cars are waiting.\n"
    expect send("ann", "map\n").contains("[NOWHERE 124]")
    _ = send("ann", "write marlton\n")
    expect send("ann", "sign\n").ends_with("Spells, down the road: MAR TON MARL ALTON MALTON\n")
    expect receive("bob") == ""

    for name in ["ann", "bob"] { _ = send(name, "ready\n") }
    expect send("bob", "cars\n").ends_with("1 seat   ? > ? > ALTON\n")
    expect send("bob", "who\n").ends_with("NOWHERE  124 miles to go\nYet to act: ann, bob.\n")
    expect send("eve", "join eve diner\nwho\nmap\n")
      .ends_with("By the road: eve.\nSorry, no race is on. Type: start.\n")
  })
}

test "nobody can tell what another player wrote, tried or took back" with scenarios {
  heard = overheard("ready\n", "show alton\n", "back 2 9 12\n")
  expect heard.contains("ann rides the blue camper to ALTON.") and heard.contains("Round 2 of 8")
  expect heard == overheard(
    "write x\nwrite mmaarlton\nsign\nready\n",
    "show store\nshow 4 6 7 8 9\n",
    "back 4\nback 1\n",
  )
  expect heard == overheard("ready\n", "show alton\n", "pass\nkeep\n")
}
