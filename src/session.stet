// Handles one connection. Only this task writes to its socket, so a slow client delays nobody else.
import net
import shared_state
import tasks
import server/config
import server/listener
import ./command
import ./hub { Player, Shared }
import ./outbox { Batch }
import ./refusal { Refusal }
import ./sender { Sender }

const max_line_size = 1024

// While a player's socket is full, their lines are answered until the replies come to this much.
// The rest then wait, so that typing ahead can't overflow the player's own outbox.
const max_replies_size = outbox.max_essential_size - room_for_other_notices
const room_for_other_notices = 32 << 10  // for what their race tells them in the meantime

const member_idle_timeout = 2h  // long enough to watch the slowest race in silence
const greeting = "ANYWHERE WILL DO, a word race to the coast.\nType: join NAME [ROOM], or: help\n"
const farewell = "Safe travels.\n"

pub const options: listener.Options = listener.Options {
  shutdown_timeout: 4s,
  idle_timeout: 5m,
  files_per_connection: 0,
  memory_per_connection: 2 * (outbox.max_essential_size + outbox.max_chatter_size),
  limits: tasks.Limits { cpu: :per_slice(10s), memory: 4 << 20 },
}

type Outcome = stay | quit
type SendOutcome = sent | sent_with_replies_waiting | quit

// However the connection ends, its Member is dropped, which takes the player out of their room.
unique type Member { player: Player } cleanup leave(player)

fn leave(player: Player) {
  shared_state.change(Shared, (state, tx) => state.leave(edit tx, player))
}

fn join(player: Player) -> Member fails Refusal {
  if not config.has_memory_for_growth() { fail Refusal.server_full }
  shared_state.change(Shared, (state, tx) => state.join(edit tx, player))
  Member { player }
}

pub fn handle_connection(edit connection: listener.Connection) {
  connection.send(greeting)
  member = admit(edit connection) else return
  connection.idle_timeout = member_idle_timeout

  // A stranger can fill the socket with chatter, so a full one is no worse than silence.
  connection.write_timeout = member_idle_timeout
  connection.flush()  // A Sender would overtake anything that the connection has held back.
  last_words = serve_member(edit connection, take member)
  connection.send(last_words)
}

// Reads lines until the client has joined a room. Returns none if the connection should end.
fn admit(edit connection: listener.Connection) -> Member? {
  loop {
    connection.mark_idle()
    line = connection.read_line(max_line_size)
    if line.trim().is_empty() { continue }
    {
      match command.parse(line) {
        :join(name, room) => return join(Player { room, name })
        :in_room(_) => fail Refusal.not_joined
        :help => connection.send(command.help_text)
        :quit => {
          connection.send(farewell)
          return none
        }
      }
    } catch Refusal(reason) {
      if reason is :unknown_command {  // The client may be speaking some other protocol.
        connection.send("Sorry, that isn't a command. Connect again, and type: join NAME\n")
        return none
      }

      connection.send(apology(reason))
    }
  }
}

// Returns the last that the player is to be sent. They leave their room without waiting for that.
fn serve_member(edit connection: listener.Connection, take member: Member) -> List<u8> {
  player = member.player
  var sender = Sender(patience: member_idle_timeout)
  loop {
    batch = take_outbox(player)
    sender.add(batch.text)
    if batch.is_last { return sender.unsent }
    match send_while_answering(edit connection, edit sender, player) {
      :sent => {
        line = next_line(edit connection, player) else continue
        if answer(player, line) is :quit { break }
      }
      :sent_with_replies_waiting => {}  // They go first, as the next read may end the connection.
      :quit => break
    }
  }

  concat([sender.unsent, take_outbox(player).text, farewell])
}

// Sends what the sender has, and answers the lines that arrive while the socket is too full for it.
fn send_while_answering(
  edit connection: listener.Connection,
  edit sender: Sender,
  player: Player,
) -> SendOutcome {
  var replies_size = 0  // how much those lines have added to the player's outbox
  while replies_size < max_replies_size {
    sender.send_until_line(edit connection, max_line_size)
    if not sender.is_stalled() {
      return if replies_size == 0 { :sent } else { :sent_with_replies_waiting }
    }

    line = next_line(edit connection, player) else continue
    size_before = outbox_size(player)
    if answer(player, line) is :quit { return :quit }
    replies_size += outbox_size(player) - size_before
  }

  sender.send_all(connection)
  :sent_with_replies_waiting
}

// Waits for a line. Returns none if there's something in the player's outbox first.
fn next_line(edit connection: listener.Connection, player: Player) -> List<u8>? {
  connection.mark_idle()
  connection.read_line_or(max_line_size, player.notify(), () => outbox_size(player) > 0)
}

// Any reply goes to the player's outbox, behind what's already waiting there.
fn answer(player: Player, line: [u8]) -> Outcome {
  if line.trim().is_empty() { return :stay }
  {
    match command.parse(line) {
      :join(_, _) => fail Refusal.already_joined
      :in_room(order) =>
        shared_state.change(Shared, (state, tx) => state.obey(edit tx, player, order))
      :help => reply(player, command.help_text)
      :quit => return :quit
    }
  } catch Refusal(reason) {
    reply(player, apology(reason))
  }

  :stay
}

fn reply(player: Player, lines: Str) {
  shared_state.change(Shared, (state, tx) => state.tell(edit tx, player, lines.trim_suffix("\n")))
}

fn take_outbox(player: Player) -> Batch {
  shared_state.change(Shared, (state, _) => state.take_outbox(player))
}

fn outbox_size(player: Player) -> Size {
  shared_state.read(Shared, state => state.outbox_size(player))
}

fn apology(reason: Refusal) -> Text { "Sorry, {reason.explanation()}.\n" }

// The listener calls this whenever a connection ends, unless handle_connection returned normally.
pub fn send_goodbye(socket: net.Conn, reason: listener.EndReason) {
  match reason {
    :full => _ = Net.write(socket, apology(:server_full))
    :too_long => _ = Net.write(socket, "Sorry, that line is too long.\n")
    :idle => _ = Net.write(socket, "Sorry, you were silent for too long.\n")
    :draining => _ = Net.write(socket, "Sorry, the server is shutting down.\n")
    :stopped(_) | :closed | :aborted => {}
  }
}
