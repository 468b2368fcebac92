// Has a stranger come and go flat out on the built server, beside a player who isn't reading.
// The program's path is in PROGRAM, and a free port is in PORT.
import exec
import net
import settings
import server/listener

const visits = 125_000

fn main() {
  program = Env.get("PROGRAM") else panic("PROGRAM isn't set")
  port = settings.port("PORT") else panic("PORT isn't set")
  command = exec.any_program(program, ["--listen", "127.0.0.1:{port}", "--seed", "7"])
  :started(server) = exec.start(command, exec.Start { output: :pipe, error: :inherit })
    else panic("the server didn't start")
  if Exec.stream(server, :output)?.next() is none { panic("the server didn't start") }

  ann_socket = net.connect("127.0.0.1", port)
  var ann = listener.wrap_outgoing(ann_socket.id(), 50s)
  say(edit ann, "join ann\n", until: "Once everyone is here")
  for _ in 0..visits { visit(port) }

  bob_socket = net.connect("127.0.0.1", port)
  var bob = listener.wrap_outgoing(bob_socket.id(), 50s)
  say(edit bob, "join bob\nstart\n", until: "== Write your signs ==")
  say(edit ann, "", until: "== Write your signs ==")
  say(edit ann, "ready\n", until: "ann is ready.")
  if exec.stop(server, :term, 10s) is not :exited(0) { panic("the server didn't stop cleanly") }
}

fn visit(port: net.Port) {
  socket = net.connect("127.0.0.1", port)
  var stranger = listener.wrap_outgoing(socket.id(), 50s)
  say(edit stranger, "join troublemaker\nquit\n", until: "Safe travels.")
  Net.reset_on_close(socket)  // Otherwise so many visits could use up the machine's ports.
}

// Sends `lines`, and reads as far as a line that starts with `until`.
fn say(edit connection: listener.Connection, lines: Str, until: Str) {
  connection.send(lines)
  loop {
    line = connection.read_line(256).utf8_lossy()
    if line.starts_with("Sorry,") { panic("someone was turned away: {line}") }
    if line.starts_with(until) { return }
  }
}
