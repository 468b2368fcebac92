// What the scripts here share: starting and stopping the built server, and playing a client of it.
import exec
import net
import settings
import server/listener

pub type Server { child: exec.Child, pub readonly port: net.Port }

// The program's path is in PROGRAM, and a free port is in PORT. Returns once it's listening.
pub fn Server.start(seed: Int) -> Server {
  program = Env.get("PROGRAM") else panic("PROGRAM isn't set")
  port = settings.port("PORT") else panic("PORT isn't set")
  command = exec.any_program(program, ["--listen", "127.0.0.1:{port}", "--seed", "{seed}"])
  :started(child) = exec.start(command, exec.Start { output: :pipe, error: :inherit })
    else panic("the server didn't start")
  if Exec.stream(child, :output)?.next() is none { panic("the server didn't start") }
  Server { child, port }
}

pub fn Server.stop(take self) {
  if exec.stop(@child, :term, 10s) is not :exited(0) { panic("the server didn't stop cleanly") }
}

pub type Client { pub readonly socket: net.Conn, connection: listener.Connection }

pub fn Client.connect(port: net.Port) -> Client {
  socket = net.connect("127.0.0.1", port)
  Client { connection: listener.wrap_outgoing(socket.id(), 50s), socket }
}

// Sends the lines at once, and reads nothing.
pub fn Client.send(edit self, lines: Str) {
  @connection.send(lines)
  @connection.flush()
}

pub fn Client.read_line(edit self) -> Text { @connection.read_line(256).utf8_lossy() }

// Reads as far as a line that begins with one of `starts`, and returns the lines before it.
pub fn Client.read_until(edit self, starts: [Str]) -> List<Text> {
  var lines = List<Text>()
  loop {
    line = @read_line()
    if line.starts_with("Sorry,") { panic("someone was refused: {line}") }
    if starts.any(start => line.starts_with(start)) { return lines }
    lines.push(line)
  }
}

pub fn Client.exchange(edit self, lines: Str, until: Str) -> List<Text> {
  @send(lines)
  @read_until([until])
}
