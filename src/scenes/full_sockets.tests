// A player whose socket is full: their lines are still read, and they stay for only so long.
import net
import server/scenarios { checkpoint, send_sigterm, wait }
import ../command
import ../main { with_server }
import ./helpers/chatter {
  bobs_long_remark, fill_sockets_with_talk, fill_sockets_with_visits, flood_without_filling_sockets,
}
import ./helpers/clients { catch_up, join, join_by_socket, receive, send }
import ./helpers/races { race_of_passes }

// ann types these lines and reads nothing, and bob answers with his. Returns all that each is sent,
// without the remarks.
fn race_without_reading(script: [(Str, Str)], is_noisy: Bool) -> (Text, Text) {
  var ann_heard = "", bob_heard = ""
  with_server(() => {
    ann = join_by_socket("ann")
    join(["bob"])
    if is_noisy { fill_sockets_with_talk() }
    for (hers, his) in script {
      if is_noisy { flood_without_filling_sockets(:talk) }
      ann.add(hers)
      wait(1s)
      bob_heard.add(send("bob", his))
    }

    ann_heard = catch_up(ann)
  })

  (without_remarks(ann_heard), without_remarks(bob_heard))
}

fn without_remarks(text: Str) -> Text {
  text.replace(bobs_long_remark, "").replace("ann says: hush\n", "")
}

// Starts a race in which ann reads nothing, and returns once it's her turn.
fn reach_anns_turn(ann: net.Conn) {
  _ = send("bob", "start\n")
  ann.add("ready\n")
  wait(1s)
  expect send("bob", "ready\n").ends_with("It's ann's turn.  (60 seconds)\n")
}

type Filling = talk | replies | races

// Leaves ann with a full socket, but under 256 KiB behind apart from chatter.
fn fill_anns_socket(ann: net.Conn, filling: Filling) {
  match filling {
    :talk => fill_sockets_with_talk()
    :replies => ann.add("help\n".repeat((250 << 10) / command.help_text.size))
    :races => for _ in 0..40 { _ = race_of_passes(["bob", "ann"], anns_socket: ann) }
  }
}

test "a race goes as it would in silence, even when talk has filled a player's socket"
    with scenarios {
  script: List<(Str, Str)> = [
    ("start\nsay hush\nwrite smalrtoernsea\nhelp\nrea", "ready\n"),
    ("dy\nwho\nthumb\nmap\nshow alton\n", "pass\n"),
    ("back 2\nquit\n", "who\n"),
  ]
  (ann_heard, bob_heard) = race_without_reading(script, is_noisy: true)
  expect bob_heard.contains("\nann rides the blue camper to ALTON.\n")
  expect bob_heard.contains("\nann has gone home.\n") and ann_heard.ends_with("\nSafe travels.\n")
  expect (ann_heard, bob_heard) == race_without_reading(script, is_noisy: false)
}

test "whoever types far ahead of their reading gets every reply, however their input ends"
    with scenarios {
  (ending, last_words) = each(
    ("quit\n", "Safe travels.\n"),
    ("x".repeat(1100) + "\n", "Sorry, that line is too long.\n"),
    ("", ""),
  )
  count = each(60, 250)  // Either fills the socket, and the larger would overflow an outbox too.
  with_server(() => {
    ann = join_by_socket("ann")
    _ = catch_up(ann)
    ann.add("help\nsay {"hi".pad_end(200)}\n".repeat(count) + ending)
    Net.shutdown(ann)
    wait(1m)
    expect catch_up(ann) == "{command.help_text}ann says: hi\n".repeat(count) + last_words
  })
}

test "a line of 1,024 bytes and CR LF doesn't hold up my next move" with scenarios {
  with_server(() => {
    ann = join_by_socket("ann")
    join(["bob"])
    fill_sockets_with_talk()
    reach_anns_turn(ann)
    ann.add("say {"y".repeat(1020)}\r\nshow mar\r\n")
    expect receive("bob").starts_with("ann holds up MAR.\n")
  })
}

test "whatever has filled my socket, no allowed line holds up my next move" with scenarios {
  set_time_limit(120s)
  filling = each(Filling.all)
  with_server(() => {
    ann = join_by_socket("ann")
    join(["bob"])
    fill_anns_socket(ann, filling)
    reach_anns_turn(ann)
    for size in [6, 1022, 1023, 1024] {
      for ending in ["\n", "\r\n"] {
        line = "say hi".pad_end(size) + ending
        for late_size in 0..=3 {  // Its last few bytes may come in a later packet.
          ann.add(line[..line.size - late_size])
          wait(10ms)
          ann.add(line.last_bytes(late_size))
          expect receive("bob") == "ann says: hi\n"
        }
      }
    }

    ann.add("pass\n")
    expect receive("bob").starts_with("ann passes.\n")
  })
}

test "with my socket full, a line of 1,025 bytes is too long, and cuts no message short"
    with scenarios {
  ending = each("\n", "\r\n", "y")  // Until there's a 1,026th byte, the listener waits for more.
  with_server(() => {
    ann = join_by_socket("ann")
    join(["bob"])
    fill_sockets_with_talk()
    ann.add("say {"y".repeat(1021)}{ending}")
    expect receive("bob") == ""
    expect catch_up(ann).ends_with("{bobs_long_remark}Sorry, that line is too long.\n")
    expect receive("bob") == "ann has gone home.\n"
  })
}

test "with a socket full of talk, I stay for as long as I accept some every two hours"
    with scenarios {
  with_server(() => {
    ann = join_by_socket("ann")
    join(["bob"])
    for accepts in [true, true, false] {
      fill_sockets_with_talk()
      wait(110m)
      ann.add("who\n")
      expect send("bob", "who\n") == "By the road: ann, bob.\n"
      if accepts { _ = ann.next() }
    }

    wait(11m)
    expect receive("bob") == "ann has gone home.\n"
  })
}

test "a full socket doesn't keep a silent player's place for good, or delay a shutdown"
    with scenarios {
  with_server(() => {
    join(["ann"])
    fill_sockets_with_visits(2000)
    wait(121m)
    expect send("cat", "join cat\n").contains("By the road: cat.\n")

    fill_sockets_with_visits(2000)
    since = checkpoint()
    send_sigterm()
    expect since.exit_codes() == [0] and checkpoint().at - since.at <= 4000
  })
}
