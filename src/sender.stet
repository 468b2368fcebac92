// Writes to a connection while listening to it. Anyone in a room can fill a slow reader's socket
// with chatter, and with a plain `send` that reader's moves would then go unread.
import tasks
import server/listener { Connection, EndReason }

const max_held_size = 32 << 10  // Replies to lines that were typed ahead are written together.

pub type Sender {
  patience: Duration,  // A client who accepts nothing for this long is disconnected.
  pub readonly unsent: List<u8> = [],
  deadline: MonotonicTime? = none,  // when that runs out, if the socket is full
}

pub fn Sender.new(patience: Duration) -> Sender { Sender { patience } }

pub fn Sender.add(edit self, text: Str) { @unsent.extend(text) }

pub fn Sender.is_stalled(self) -> Bool { @deadline is not none }

pub fn Sender.send_all(edit self, connection: Connection) fails EndReason {
  while @send_some(connection) is some(deadline) { _ = wait(connection, deadline, listens: false) }
}

// Returns once everything is sent, or a line can be read without waiting. Input that would end the
// connection is left until everything is sent.
pub fn Sender.send_until_line(edit self, edit connection: Connection, max_line_size: Size)
    fails EndReason {
  if not @is_stalled() and @unsent.size < max_held_size and has_line(connection, max_line_size) {
    return
  }

  while @send_some(connection) is some(deadline) {
    if has_line(connection, max_line_size) { return }
    if connection.buffered_size() > max_line_size + "\r".size { return @send_all(connection) }
    if wait(connection, deadline, listens: true) {
      connection.fill_buffer() catch _ { return @send_all(connection) }
    }
  }
}

// Sends what the socket has room for. Unless that's everything, returns how long to wait for more.
fn Sender.send_some(edit self, connection: Connection) -> MonotonicTime? fails EndReason {
  if @unsent.is_empty() { return none }
  :sent(count) = Net.write_some(connection.socket, @unsent) else fail EndReason.aborted
  @unsent = @unsent.split_off(count)
  if @unsent.is_empty() {
    @deadline = none
  } else if count == 0 and @deadline is some(deadline) {
    if Clock.monotonic() >= deadline { fail EndReason.aborted }
  } else {
    @deadline = Clock.monotonic() + @patience
  }

  @deadline
}

// Whether a whole line has arrived that isn't too long. Its LF or CR LF doesn't count.
fn has_line(connection: Connection, max_line_size: Size) -> Bool {
  (line, rest) = connection.buffered().cut('\n')
  rest is not none and (line.strip_suffix("\r") else line).size <= max_line_size
}

// Waits for room in the socket, or for input if it `listens`. Returns whether there's input.
fn wait(connection: Connection, deadline: MonotonicTime, listens: Bool) -> Bool fails EndReason {
  sockets = [connection.socket]
  to_read = if listens { sockets[..] } else { [] }
  match tasks.limit_waits(deadline - Clock.monotonic(), () => Net.wait_for_any(to_read, sockets)) {
    :ready(indexes) => listens and indexes.has(0)
    :timed_out => false
    :canceled | :malformed => fail EndReason.aborted
  }
}
