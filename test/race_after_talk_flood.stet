// Checks that remarks arrive whole when four people talk flat out, in the longest lines, and that
// ann, who reads nothing meanwhile, still gets her turn. Most remarks are skipped, so they don't
// fill her socket.
import net
import tasks
import ./harness { Client, Server }

const talkers = 4
const bursts = 200
const burst_size = 50  // 40,000 remarks in all, of which a listener is sent only a few dozen
const words = "x".repeat(200)

fn main() {
  server = Server.start(seed: 7)
  var ann = Client.connect(server.port)
  converse(edit ann, "join ann\n", until: "Once everyone is here")
  _ = tasks.map_index(talkers, talker => talk(server.port, talker.zero_pad(12)))

  var bob = Client.connect(server.port)
  converse(edit bob, "join bob\nstart\n", until: "== Write your signs ==")
  ann.send("ready\n")
  converse(edit bob, "ready\n", until: "== Round 1 of 8 ==")

  heard = count_remarks(ann.read_until(["== Write your signs =="]))
  _ = count_remarks(ann.read_until(["Your turn."]))
  Console.print("ann was sent {heard} of {talkers * bursts * burst_size} remarks, and all her race")
  server.stop()
}

fn talk(port: net.Port, name: Str) {
  var talker = Client.connect(port)
  converse(edit talker, "join {name}\n", until: "Once everyone is here")
  burst = ("say" + words.pad_start(1021) + "\n").repeat(burst_size)
  for _ in 0..bursts {
    converse(edit talker, burst + "who\n", until: "By the road:")
  }

  converse(edit talker, "quit\n", until: "Safe travels.")
}

// Checks any remarks that come before the answer.
fn converse(edit client: Client, lines: Str, until: Str) {
  _ = count_remarks(client.exchange(lines, until))
}

// Panics unless each remark's lines are all there, one after another.
fn count_remarks(lines: [Text]) -> Int {
  var remarks = 0, at = 0
  while lines.get(at) is some(line) {
    if line.contains("says:") or line.contains("xx") {
      rows = [61, 61, 61, 17].map(size => "{line.cut(' ').0} says: {words[..size]}")
      if lines[at..].first_items(rows.size) != rows { panic("a remark wasn't whole: {line}") }
      remarks += 1
      at += rows.size
    } else {
      at += 1
    }
  }

  remarks
}
