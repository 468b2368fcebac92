// Checks that five people who race without reading are cut off in the end, each with at least
// 256 KiB still to read apart from remarks, and that their full outboxes don't stop the race.
import ./harness { Client, Server }

const laggard_count = 5
const race_count = 1000  // 7 MB for each player, which is more than a real socket holds

fn main() {
  server = Server.start(seed: 7)
  var bob = Client.connect(server.port)
  _ = bob.exchange("join bob\n", until: "Welcome")
  var laggards = List.filled_by(laggard_count, _ => Client.connect(server.port))
  for number, edit laggard in laggards {
    laggard.send("join {number.zero_pad(12)}\n")
    _ = bob.read_until(["{number.zero_pad(12)} walks up."])
  }

  // Each move copies every outbox in the room, within the memory limit of one connection.
  for _ in 0..race_count { race(edit bob, edit laggards) }
  for edit laggard in laggards {
    if size_until_cut_off(edit laggard) < 256 << 10 { panic("someone was cut off too soon") }
  }

  server.stop()
}

// Everyone passes. bob floods the room with talk, and tells the others when it's their turn.
fn race(edit bob: Client, edit others: [Client]) {
  bob.send("say {"x".repeat(200)}\n".repeat(60) + "start\nready\n")
  loop {
    line = bob.read_line()
    if line.starts_with("To race again") { return }
    if line.starts_with("Your turn.") { bob.send("pass\n") }
    for number, edit other in others {
      if line == "bob is ready." { other.send("ready\n") }
      if line.starts_with("It's {number.zero_pad(12)}'s turn.") { other.send("pass\n") }
    }
  }
}

// How much can be read before being told that the connection is over, apart from remarks.
fn size_until_cut_off(edit client: Client) -> Int {
  var size = 0
  loop {
    line = client.read_line()
    if line == "Sorry, you fell too far behind." { return size }
    if not line.starts_with("bob says: ") { size += line.size + 1 }
  }
}
