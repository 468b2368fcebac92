// Ways to bring a race to the point that a scene needs, or to play it through.
import net
import ./clients { join, receive, send }

// Starts a race in which everyone has written the same sign, and nobody is ready yet.
pub fn write_signs(names: [Str]) {
  join(names)
  _ = send(names[0], "start\n")
  for name in names { _ = send(name, "write smalrtoernsea\n") }
}

// ann races alone, and it's her turn in the first round.
pub fn ann_gets_ready() {
  _ = send("ann", "join ann\nstart\nwrite smal rtoe rnsea\nready\n")
}

// ann races alone. She has ridden to MAR, and may take letters back.
pub fn ann_rides_to_mar() {
  ann_gets_ready()
  _ = send("ann", "show 2 3 9\n")
}

// ann races alone. It's her turn in the second round, and cy is watching.
pub fn cy_watches_ann_in_mar() {
  ann_rides_to_mar()
  _ = send("ann", "back 12 10\n")
  expect send("cy", "join cy\n").ends_with("You can watch it, and be in the next.\n")
}

// ann rides to ALTON, and bob is left behind. Both may take letters back, and have read everything.
pub fn both_show_alton() {
  write_signs(["ann", "bob"])
  for line in ["ready\n", "show alton\n"] {
    for name in ["ann", "bob"] { _ = send(name, line) }
  }

  _ = receive("ann")
}

// It's ann's turn in the first round, cy is watching, and all three have read everything.
pub fn cy_watches_ann_and_bob() {
  join(["ann", "bob"])
  _ = send("ann", "start\nwrite smalrtoernsea\nready\n")
  _ = send("bob", "ready\n")
  join(["cy"])
  _ = receive("ann")
}

// Plays a race in which these people pass at each turn, and returns all that the first is sent. If
// ann's socket is given, she types on that and reads nothing.
pub fn race_of_passes(names: [Str], anns_socket: read net.Conn? = none) -> Text {
  host = names[0]
  var heard = send(host, "start\n")
  for name in names { heard.add(overhear(host, name, "ready\n", anns_socket)) }
  while not heard.contains("== Finish ==") {
    name =
      names.first_where(each => heard.ends_with("It's {each}'s turn.  (60 seconds)\n")) else host
    expect name != host or heard.ends_with("Your turn. Type: show TOWN, or: pass  (60 seconds)\n")
    heard.add(overhear(host, name, "pass\n", anns_socket))
  }

  heard
}

// Has `name` type the line, and returns what `host` is sent.
fn overhear(host: Str, name: Str, line: Str, anns_socket: read net.Conn?) -> Text {
  if name == host { return send(host, line) }
  if name == "ann" and anns_socket is some(socket) {
    socket.add(line)
  } else {
    _ = send(name, line)
  }

  receive(host)
}
