// Measures how well the built server's computers play, and how long they keep anyone waiting.
// The program's path is in PROGRAM, and a free port is in PORT.
import exec
import net
import settings
import tasks
import server/listener

const race_count = 1000
const busy_rooms = 10

// A race's last lines, and the longest that any reply in it took.
data Outcome { finish: List<Text>, slowest: Duration }

fn main() {
  program = Env.get("PROGRAM") else panic("PROGRAM isn't set")
  port = settings.port("PORT") else panic("PORT isn't set")
  command = exec.any_program(program, ["--listen", "127.0.0.1:{port}", "--seed", "1"])
  :started(server) = exec.start(command, exec.Start { output: :pipe, error: :inherit })
    else panic("the server didn't start")
  if Exec.stream(server, :output)?.next() is none { panic("the server didn't start") }

  races = host(port, "match", "invite easy\ninvite sharp\n", race_count)
  wins = races.count(race => race.finish.has("sharp-2 wins!"))
  arrivals = races.count(race => race.finish.any(line => is_arrival(line, "sharp-2")))
  Console.print("of {race_count} races, sharp-2 won {wins} and reached the coast in {arrivals}")
  if wins * 100 < race_count * 70 { panic("the sharp computer wins too seldom") }
  if arrivals * 100 < race_count * 20 { panic("the sharp computer reaches the coast too seldom") }

  rooms = tasks.map_index(busy_rooms, room => host(port, "{room}", "invite sharp\n".repeat(5), 50))
  slowest = rooms.flat_map(room => room.map(race => race.slowest)).max() else panic("no race ran")
  Console.print("with five sharp ones in each of {busy_rooms} rooms, a reply took up to {slowest}")
  if slowest > 250ms { panic("a reply took too long") }
  if exec.stop(server, :term, 10s) is not :exited(0) { panic("the server didn't stop cleanly") }
}

fn is_arrival(line: Str, name: Str) -> Bool {
  line.words().first() == name and line.ends_with("at the sea")
}

// Plays races in a room of its own, as a person who only passes.
fn host(port: net.Port, room: Str, invitations: Str, races: Size) -> List<Outcome> {
  socket = net.connect("127.0.0.1", port)
  var connection = listener.wrap_outgoing(socket.id(), 50s)
  connection.send("join ann {room}\n{invitations}")

  // A server that's flat out serves its rooms before it lets anyone else in. So that the rooms do
  // race at once, and the clock is only on their replies, everyone gets in first.
  while not connection.read_line(256).starts_with("Welcome") {}
  _ = tasks.sleep(200ms)
  List.filled_by(races, _ => sit_out_a_race(edit connection))
}

fn sit_out_a_race(edit connection: listener.Connection) -> Outcome {
  var slowest = 0s, typed = "start\nready\n"
  loop {
    asked_at = Clock.monotonic()
    connection.send(typed)
    reply = read_reply(edit connection)
    slowest = max(slowest, Clock.monotonic() - asked_at)
    if reply.find("== Finish ==") is some(at) {
      return Outcome { finish: copy reply[at..], slowest }
    }

    typed = "pass\n"
  }
}

// Reads as far as the next line that asks the person for something after their sign.
fn read_reply(edit connection: listener.Connection) -> List<Text> {
  var lines = List<Text>()
  loop {
    line = connection.read_line(256).utf8_lossy()
    if line.starts_with("Sorry,") { panic("a fair command was refused: {line}") }
    if line.starts_with("Your turn.") or line.starts_with("To race again") { return lines }
    lines.push(line)
  }
}
