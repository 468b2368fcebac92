// Has five people race on the built server without reading, until all their outboxes are full.
// The program's path is in PROGRAM, and a free port is in PORT.
import exec
import net
import settings
import server/listener

const laggards = 5
const race_count = 1000  // 7 MB for each player, which is more than a real socket holds

fn main() {
  program = Env.get("PROGRAM") else panic("PROGRAM isn't set")
  port = settings.port("PORT") else panic("PORT isn't set")
  command = exec.any_program(program, ["--listen", "127.0.0.1:{port}", "--seed", "7"])
  :started(server) = exec.start(command, exec.Start { output: :pipe, error: :inherit })
    else panic("the server didn't start")
  if Exec.stream(server, :output)?.next() is none { panic("the server didn't start") }

  bob_socket = net.connect("127.0.0.1", port)
  var bob = listener.wrap_outgoing(bob_socket.id(), 50s)
  bob.send("join bob\n")
  while not bob.read_line(256).starts_with("Welcome") {}
  sockets = List.filled_by(laggards, _ => net.connect("127.0.0.1", port))
  for number, socket in sockets {
    socket.add("join {number.zero_pad(12)}\n")
    while not bob.read_line(256).ends_with(" walks up.") {}
  }

  // Each move copies every outbox in the room, within the memory limit of one connection.
  for _ in 0..race_count { race(edit bob, sockets) }
  for socket in sockets {
    if size_until_cut_off(socket) < 256 << 10 { panic("someone was cut off too soon") }
  }

  if exec.stop(server, :term, 10s) is not :exited(0) { panic("the server didn't stop cleanly") }
}

// Everyone passes. bob floods the room with talk, and tells the others when it's their turn.
fn race(edit bob: listener.Connection, others: [net.Conn]) {
  bob.send("say {"x".repeat(200)}\n".repeat(60) + "start\nready\n")
  loop {
    line = bob.read_line(256).utf8_lossy()
    if line.starts_with("To race again") { return }
    if line.starts_with("Your turn.") { bob.send("pass\n") }
    for number, socket in others {
      if line == "bob is ready." { socket.add("ready\n") }
      if line.starts_with("It's {number.zero_pad(12)}'s turn.") { socket.add("pass\n") }
    }
  }
}

// How much can be read before being told that the connection is over, apart from remarks.
fn size_until_cut_off(socket: net.Conn) -> Int {
  var connection = listener.wrap_outgoing(socket.id(), 50s), size = 0
  loop {
    line = connection.read_line(256).utf8_lossy()
    if line == "Sorry, you fell too far behind." { return size }
    if not line.starts_with("bob says: ") { size += line.size + 1 }
  }
}
