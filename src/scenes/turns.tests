// Whose turn it is, from round to round and from race to race.
import server/scenarios { close }
import ../main { with_server }
import ./helpers/clients { join, receive, send }
import ./helpers/races { cy_watches_ann_and_bob, race_of_passes }

// Plays a race, and returns the order of turns in each round.
fn order_of_turns(names: [Str]) -> List<Text> {
  race_of_passes(names)
    .lines()
    .filter_map(line => line.strip_suffix(" passes."))
    .chunks(names.size)
    .map(round => round.join(" "))
}

test "a pass out of turn is refused, and nobody else is told" with scenarios {
  with_server(() => {
    cy_watches_ann_and_bob()
    expect send("bob", "pass\n") == "Sorry, it isn't your turn.\n"
    expect receive("ann") == "" and receive("cy") == ""
  })
}

test "the first turn goes around from race to race" with scenarios {
  with_server(() => {
    names = ["ann", "bob", "cy"]
    join(names)
    races = List.filled_by(4, _ => order_of_turns(names))
    expect races.map(rounds => rounds[0])
      == ["ann bob cy", "bob cy ann", "cy ann bob", "ann bob cy"]
    expect races[1][1] == "cy ann bob"
  })
}

test "the first turn goes on from someone who has left" with scenarios {
  with_server(() => {
    join(["ann", "bob", "cy"])
    for _ in 0..2 { _ = order_of_turns(["ann", "bob", "cy"]) }
    _ = send("bob", "quit\n")
    join(["dee"])
    expect order_of_turns(["ann", "cy", "dee"])[0] == "cy dee ann"
  })
}

test "someone who comes back counts as newly joined" with scenarios {
  with_server(() => {
    join(["ann", "bob"])
    for _ in 0..2 { _ = order_of_turns(["ann", "bob"]) }
    _ = send("bob", "quit\n")
    close("bob")
    join(["bob"])
    expect order_of_turns(["ann", "bob"])[0] == "bob ann"
  })
}
