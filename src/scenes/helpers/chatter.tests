// Ways to make a lot of chatter. A simulated socket holds 64 KB, and a listener is sent only 12 KiB
// at once, so it takes slow and steady chatter to fill one.
import net
import server/scenarios { close, wait }
import ./clients { catch_up, receive, send }

const long_remark = "x".repeat(200)
pub const bobs_long_remark = [70, 70, 60].map(size => "bob says: {"x".repeat(size)}\n").join("")

// bob makes 230 KB of remarks, which fills the socket and the outbox of anyone who isn't reading.
// He takes four minutes over it, since most of a flood wouldn't be sent.
pub fn fill_sockets_with_talk() {
  for _ in 0..20 {
    wait(12s)
    expect send("bob", "say {long_remark}\n".repeat(50)).count(bobs_long_remark) == 50
  }
}

// A stranger comes and goes, slowly enough that no news of it is skipped. Between races each visit
// makes 51 bytes, so 1,300 fill the socket of anyone who isn't reading.
pub fn fill_sockets_with_visits(visits: Int) {
  for _ in 0..visits {
    _ = send("stranger", "join troublemaker\nquit\n")
    close("stranger")
    wait(50ms)
  }
}

pub type Flood = talk | computers | visits | noisy_visits

// bob or a stranger makes chatter at full speed, and bob reads all that he's sent of it. So much of
// it is skipped that the rest doesn't fill a socket.
pub fn flood_without_filling_sockets(kind: Flood) {
  match kind {
    :talk => for _ in 0..10 { _ = send("bob", "say {long_remark}\n".repeat(250)) }
    :computers => for _ in 0..15 {
      _ = send("bob", "invite easy\ndismiss easy-1\n".repeat(1000))
    }
    :visits => visit_at_full_speed("")
    :noisy_visits => visit_at_full_speed("say {long_remark}\n")
  }
}

fn visit_at_full_speed(lines: Str) {
  for _ in 0..60 {
    for _ in 0..200 {
      stranger = net.connect("127.0.0.1", 8090)
      stranger.add("join troublemaker\n{lines}quit\n")
      _ = catch_up(stranger)
    }

    _ = receive("bob")
  }
}
