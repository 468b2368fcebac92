// Has four people talk flat out on the built server, in the longest lines, while ann reads nothing.
// The program's path is in PROGRAM, and a free port is in PORT.
import exec
import net
import settings
import tasks
import server/listener

const talkers = 4
const bursts = 200
const burst_size = 50  // 40,000 remarks in all, or 8 MB, which is more than a real socket holds
const words = "x".repeat(200)

fn main() {
  program = Env.get("PROGRAM") else panic("PROGRAM isn't set")
  port = settings.port("PORT") else panic("PORT isn't set")
  command = exec.any_program(program, ["--listen", "127.0.0.1:{port}", "--seed", "7"])
  :started(server) = exec.start(command, exec.Start { output: :pipe, error: :inherit })
    else panic("the server didn't start")
  if Exec.stream(server, :output)?.next() is none { panic("the server didn't start") }

  ann_socket = net.connect("127.0.0.1", port)
  var ann = listener.wrap_outgoing(ann_socket.id(), 50s)
  _ = ask(edit ann, "join ann\n", until: "Once everyone is here")
  _ = tasks.map_index(talkers, talker => talk(port, talker.zero_pad(12)))

  bob_socket = net.connect("127.0.0.1", port)
  var bob = listener.wrap_outgoing(bob_socket.id(), 50s)
  _ = ask(edit bob, "join bob\nstart\n", until: "== Write your signs ==")
  ann_socket.add("ready\n")
  _ = ask(edit bob, "ready\n", until: "== Round 1 of 8 ==")

  heard = ask(edit ann, "", until: "== Write your signs ==")
  _ = ask(edit ann, "", until: "Your turn.")
  Console.print("ann was sent {heard} of {talkers * bursts * burst_size} remarks, and all her race")
  if exec.stop(server, :term, 10s) is not :exited(0) { panic("the server didn't stop cleanly") }
}

fn talk(port: net.Port, name: Str) {
  socket = net.connect("127.0.0.1", port)
  var talker = listener.wrap_outgoing(socket.id(), 50s)
  _ = ask(edit talker, "join {name}\n", until: "Once everyone is here")
  burst = ("say" + words.pad_start(1021) + "\n").repeat(burst_size)
  for _ in 0..bursts { _ = ask(edit talker, burst + "who\n", until: "By the road:") }
  _ = ask(edit talker, "quit\n", until: "Safe travels.")
}

// Sends `lines`, and reads as far as a line that starts with `until`. Returns how many remarks
// came.
fn ask(edit connection: listener.Connection, lines: Str, until: Str) -> Int {
  connection.send(lines)
  var remarks = 0
  loop {
    line = connection.read_line(256).utf8_lossy()
    if line.starts_with("Sorry,") { panic("someone was turned away: {line}") }
    if line.starts_with(until) { return remarks }
    if line.contains("says:") or line.contains("xx") {
      rows = [line] + List.filled_by(3, _ => connection.read_line(256).utf8_lossy())
      speaker = line.cut(' ').0
      if rows != [61, 61, 61, 17].map(size => "{speaker} says: {words[..size]}") {
        panic("a remark wasn't whole: {line}")
      }

      remarks += 1
    }
  }
}
