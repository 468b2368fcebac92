// How a scene's players connect, type and read.
import net
import tasks
import server/scenarios { wait, write_bytes }

// Sends text on the named connection, which stays open, and returns what arrives within a second.
pub fn send(connection: Str, text: Str) -> Text {
  write_bytes(connection, text, 1s).bytes().utf8_lossy()
}

pub fn receive(connection: Str) -> Text { send(connection, "") }

// Has these people join in order, each on the connection of that name, and read of one another.
// With no `room`, they get the default one.
pub fn join(names: [Str], room: Str = "") {
  for name in names {
    expect send(name, "join {name} {room}\n").contains("Welcome, {name}.")
  }

  for name in names[..names.size - 1] { _ = receive(name) }
}

// Unlike a named connection, the socket lets its player type without reading.
pub fn join_by_socket(name: Str) -> net.Conn {
  socket = net.connect("127.0.0.1", 8090)
  socket.add("join {name}\n")
  wait(1s)
  socket
}

// Reads until nothing has arrived for a second.
pub fn catch_up(socket: net.Conn) -> Text {
  var bytes = List<u8>()
  while tasks.limit_waits(1s, () => Net.read(socket, edit bytes, 1 << 16)) is :ok(_) {}
  bytes.utf8_lossy()
}
