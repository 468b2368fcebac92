// Checks that many full rooms can race at once, with the longest names and signs. Everyone in a
// room has to be told the same result, in which the nearest to the coast wins.
import net
import tasks
import ./harness { Client, Server }

const room_count = 50
const room_size = 6
const letters = "SMALRTOERNSEAE"

fn main() {
  server = Server.start(seed: 1)
  results = tasks.map_index(room_count * room_size, player => play(server.port, player))
  for room in results.chunks(room_size) {
    if room.any(result => result != room[0]) { panic("players were told different results") }
    nearest = room[0][1].words().first() else panic("there are no standings")
    if not room[0][room_size + 1].starts_with(nearest) { panic("the nearest player didn't win") }
  }

  arrivals = results.count(result => result[1].ends_with("at the sea")) / room_size
  Console.print("{arrivals} of {room_count} races reached the coast")
  if arrivals == 0 { panic("nobody can reach the coast") }
  server.stop()
}

// Always asks for the first town down the road, and follows the first hint. Returns the lines of
// the race's result: a heading, the standings and the winners.
fn play(port: net.Port, player: Int) -> List<Text> {
  var client = Client.connect(port)
  client.send("join {player.zero_pad(12)} {(player / room_size).zero_pad(12)}\n")
  var choices = List<Text>()
  loop {
    line = client.read_line()
    match line.words().list() {
      ["Sorry,", ..] => panic("a fair move was refused")
      ["Welcome,", ..] if line.count(",") == room_size => client.send("start\n")
      ["Type:", "write", ..] => client.send("write {letters}\nready\n")
      ["Spells,", "down", _, _, "nothing"] => choices = []
      ["Spells,", "down", _, _, town, ..] => choices = ["show {town}"]
      ["Your", "turn.", ..] => client.send(first_or(choices, "show", "pass"))
      ["Take", "back", ..] => client.send(first_or(choices, "back", "keep"))
      [_, "back", ..] => choices.push(line.words().list()[1..].join(" "))
      ["==", "Finish", "=="] => break
      else => {}
    }
  }

  List.filled_by(room_size + 2, _ => client.read_line())
}

fn first_or(choices: [Text], verb: Str, otherwise: Str) -> Text {
  if choices.first_where(choice => choice.starts_with(verb)) is some(choice) {
    "{choice}\n"
  } else {
    "{otherwise}\n"
  }
}
