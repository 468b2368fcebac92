// People who join during a race: what they see, who hears them, and when they're announced.
import server/scenarios { wait }
import ../main { with_server }
import ./helpers/clients { join, receive, send }
import ./helpers/races { cy_watches_ann_and_bob, cy_watches_ann_in_mar, write_signs }

// What the player is sent after the last line of a race that has just ended.
fn after_the_finish(name: Str) -> Text {
  receive(name).cut_text("To race again, type: start\n").1 else panic("no race has ended")
}

test "a latecomer watches, and is in the next race" with scenarios {
  with_server(() => {
    write_signs(["ann"])
    expect send("bob", "start\n").contains("Sorry, you haven't joined yet.")
    expect send("bob", "join bob\n").contains("A race is on.")
    expect send("ann", "who\n").starts_with("By the road: ann, bob.\n")
    expect send("bob", "start\nready\n")
      == "Sorry, a race is already on.\nSorry, you aren't in a race right now.\n"
    _ = send("ann", "ready\nshow more\nquit\n")
    seen = receive("bob")
    expect seen.contains("ann rides the red coupe to MORE.") and not seen.contains("Spells")
    expect seen.contains("Every hitchhiker has gone home.")
    expect send("bob", "pass\n").starts_with("Sorry, no race is on.")
    expect send("bob", "start\nready\n").contains("Your turn.")
  })
}

test "a watcher has no sign, and no place on the map" with scenarios {
  with_server(() => {
    cy_watches_ann_in_mar()
    expect send("cy", "sign\n") == "Sorry, you aren't in a race right now.\n"
    map = send("cy", "map\n")
    expect map.contains(" MAR 94 ") and not map.has('[')
    expect send("ann", "map\n") == map.replace(" MAR 94 ", "[MAR 94]")
  })
}

test "only watchers hear a watcher, until the race is over" with scenarios {
  with_server(() => {
    cy_watches_ann_and_bob()
    join(["dee"])
    expect send("cy", "say show ALTON\n") == "cy says: show ALTON\n"
    expect receive("dee") == "cy says: show ALTON\n"
    expect receive("ann") == "" and receive("bob") == ""

    wait(20m)
    _ = send("cy", "say rematch?\n")
    heard = receive("ann")
    expect heard.ends_with("type: start\ncy walks up.\ndee walks up.\ncy says: rematch?\n")
    expect heard.count(" says: ") == 1
  })
}

test "when a race ends, I'm told of each watcher who joined after me and is still there"
    with scenarios {
  with_server(() => {
    join(["ann", "bob"])
    _ = send("bob", "start\n")
    _ = send("ann", "quit\n")
    expect receive("bob") == "ann has gone home.\n"
    for name in ["cy", "ann", "di"] { _ = send("new {name}", "join {name}\n") }
    _ = send("new di", "quit\n")
    expect receive("bob") == ""

    expect send("bob", "ready\n" + "pass\n".repeat(8))
      .ends_with("\nTo race again, type: start\ncy walks up.\nann walks up.\n")
    expect after_the_finish("new cy") == "ann walks up.\n"
    expect after_the_finish("new ann") == ""
  })
}

test "watchers are announced when all the racers quit, and not again" with scenarios {
  with_server(() => {
    join(["ann", "bob"])
    _ = send("bob", "start\n")
    join(["cy", "di"])
    for name in ["ann", "bob"] { _ = send(name, "quit\n") }
    expect after_the_finish("cy") == "di walks up.\n" and after_the_finish("di") == ""

    _ = send("cy", "start\n")
    wait(25m)
    expect after_the_finish("cy") == "" and after_the_finish("di") == ""
  })
}
