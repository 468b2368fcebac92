// Checks that ann, who reads nothing while a stranger comes and goes flat out, keeps her place and
// can race. Most of the news is skipped, so it doesn't fill her socket.
import net
import ./harness { Client, Server }

const visits = 125_000

fn main() {
  server = Server.start(seed: 7)
  var ann = Client.connect(server.port)
  _ = ann.exchange("join ann\n", until: "Once everyone is here")
  for _ in 0..visits { visit(server.port) }

  var bob = Client.connect(server.port)
  _ = bob.exchange("join bob\nstart\n", until: "== Write your signs ==")
  _ = ann.read_until(["== Write your signs =="])
  _ = ann.exchange("ready\n", until: "ann is ready.")
  server.stop()
}

fn visit(port: net.Port) {
  var stranger = Client.connect(port)
  _ = stranger.exchange("join troublemaker\nquit\n", until: "Safe travels.")
  Net.reset_on_close(stranger.socket)  // Otherwise so many visits could use up the machine's ports.
}
