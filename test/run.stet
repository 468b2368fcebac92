// Plays many full rooms at once against the built server, with the longest names and signs.
// The program's path is in PROGRAM, and a free port is in PORT.
import exec
import net
import settings
import tasks
import server/listener

const room_count = 50
const room_size = 6
const letters = "SMALRTOERNSEAE"

fn main() {
  program = Env.get("PROGRAM") else panic("PROGRAM isn't set")
  port = settings.port("PORT") else panic("PORT isn't set")
  command = exec.any_program(program, ["--listen", "127.0.0.1:{port}", "--seed", "1"])
  :started(server) = exec.start(command, exec.Start { output: :pipe, error: :inherit })
    else panic("the server didn't start")
  if Exec.stream(server, :output)?.next() is none { panic("the server didn't start") }

  results = tasks.map_index(room_count * room_size, player => play(port, player))
  for room in results.chunks(room_size) {
    if room.any(result => result != room[0]) { panic("players were told different results") }
    nearest = room[0][1].words().first() else panic("there are no standings")
    if not room[0][room_size + 1].starts_with(nearest) { panic("the nearest player didn't win") }
  }

  arrivals = results.count(result => result[1].ends_with("at the sea")) / room_size
  Console.print("{arrivals} of {room_count} races reached the coast")
  if arrivals == 0 { panic("nobody can reach the coast") }
  if exec.stop(server, :term, 10s) is not :exited(0) { panic("the server didn't stop cleanly") }
}

// Always asks for the first town down the road, and follows the first hint. Returns the lines of
// the race's result: a heading, the standings and the winners.
fn play(port: net.Port, player: Int) -> List<Text> {
  socket = net.connect("127.0.0.1", port)
  var connection = listener.wrap_outgoing(socket.id(), 50s)
  connection.send("join {player.zero_pad(12)} {(player / room_size).zero_pad(12)}\n")
  var choices = List<Text>()
  loop {
    line = connection.read_line(256).utf8_lossy()
    match line.words().list() {
      ["Sorry,", ..] => panic("a fair move was refused")
      ["Welcome,", ..] if line.count(",") == room_size => connection.send("start\n")
      ["Type:", "write", ..] => connection.send("write {letters}\nready\n")
      ["Spells,", "down", _, _, "nothing"] => choices = []
      ["Spells,", "down", _, _, town, ..] => choices = ["show {town}"]
      ["Your", "turn.", ..] => connection.send(first_or(choices, "show", "pass"))
      ["Take", "back", ..] => connection.send(first_or(choices, "back", "keep"))
      [_, "back", ..] => choices.push(line.words().list()[1..].join(" "))
      ["==", "Finish", "=="] => break
      else => {}
    }
  }

  List.filled_by(room_size + 2, _ => connection.read_line(256).utf8_lossy())
}

fn first_or(choices: [Text], verb: Str, otherwise: Str) -> Text {
  if choices.first_where(choice => choice.starts_with(verb)) is some(choice) {
    "{choice}\n"
  } else {
    "{otherwise}\n"
  }
}
