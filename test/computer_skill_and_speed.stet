// Checks that a sharp computer wins and reaches the coast often enough, and that rooms full of them
// keep nobody waiting for long. It prints the figures that README.md gives.
import net
import tasks
import ./harness { Client, Server }

const race_count = 1000
const busy_rooms = 10

// A race's last lines, and the longest that any reply in it took.
data Outcome { finish: List<Text>, slowest: Duration }

fn main() {
  server = Server.start(seed: 1)
  races = host(server.port, "match", "invite easy\ninvite sharp\n", race_count)
  wins = races.count(race => race.finish.has("sharp-2 wins!"))
  arrivals = races.count(race => race.finish.any(line => is_arrival(line, "sharp-2")))
  Console.print("of {race_count} races, sharp-2 won {wins} and reached the coast in {arrivals}")
  if wins * 100 < race_count * 70 { panic("the sharp computer wins too seldom") }
  if arrivals * 100 < race_count * 20 { panic("the sharp computer reaches the coast too seldom") }

  rooms =
    tasks.map_index(busy_rooms, room => host(server.port, "{room}", "invite sharp\n".repeat(5), 50))
  slowest = rooms.flat_map(room => room.map(race => race.slowest)).max() else panic("no race ran")
  Console.print("with five sharp ones in each of {busy_rooms} rooms, a reply took up to {slowest}")
  if slowest > 250ms { panic("a reply took too long") }
  server.stop()
}

fn is_arrival(line: Str, name: Str) -> Bool {
  line.words().first() == name and line.ends_with("at the sea")
}

// Plays races in a room of its own, as a person who only passes.
fn host(port: net.Port, room: Str, invitations: Str, races: Size) -> List<Outcome> {
  var client = Client.connect(port)
  client.send("join ann {room}\n{invitations}")

  // A server that's flat out serves its rooms before it lets anyone else in. So that the rooms do
  // race at once, and the clock is only on their replies, everyone gets in first.
  _ = client.read_until(["Welcome"])
  _ = tasks.sleep(200ms)
  List.filled_by(races, _ => sit_out_a_race(edit client))
}

fn sit_out_a_race(edit client: Client) -> Outcome {
  var slowest = 0s, typed = "start\nready\n"
  loop {
    asked_at = Clock.monotonic()
    client.send(typed)
    reply = client.read_until(["Your turn.", "To race again"])
    slowest = max(slowest, Clock.monotonic() - asked_at)
    if reply.find("== Finish ==") is some(at) {
      return Outcome { finish: copy reply[at..], slowest }
    }

    typed = "pass\n"
  }
}
