// The state that all connections share: the rooms, and what each player has yet to be sent.
// A change runs on a draft, so one that's refused or panics leaves everything as it was.
import random { Rng }
import shared_state { SharedState, Table, Tx, Visitor }
import tasks
import ./command { RoomCommand }
import ./notice { Notice }
import ./outbox { Batch, Outbox }
import ./refusal { Refusal }
import ./room { Room }

const output_added = tasks.Notify.new()

pub shared port Shared = SharedState<Hub>

// A name is only unique within its room.
pub data Player { room: Text, name: Text }

// Wakes the player's connection when there's something to send.
pub fn Player.notify(self) -> tasks.Notify { output_added.derive_from_text("{@room} {@name}") }

pub type Hub {
  rng: Rng,
  rooms: Table<Text, Room> = Table(),
  outboxes: Table<Player, Outbox> = Table(),
}

fn Hub.visit_tables(edit self, edit visitor: Visitor) {
  @rooms.visit(edit visitor)
  @outboxes.visit(edit visitor)
}

pub fn new(seed: u64) -> SharedState<Hub> {
  shared_state.new(Hub { rng: random.new(seed) }, Hub.visit_tables)
}

// Whether nobody but `exception` is any nearer to being disconnected than `before`.
spec fn Hub.keeps_leeway(self, before: Hub, exception: Player) -> Bool {
  every player: Player {
    player == exception or @outboxes.get(player)?.leeway() == before.outboxes.get(player)?.leeway()
  }
}

pub fn Hub.join(edit self, edit tx: Tx, player: Player) fails Refusal {
  claim @keeps_leeway(old self, player)

  now = Clock.monotonic()
  if not @rooms.has(player.room) { @rooms.put(player.room, Room(@rng.next())) }
  notices = @rooms.at_to_edit(player.room).join(player.name)
  @outboxes.put(player, Outbox(now))
  @deliver(edit tx, player.room, notices, now)
}

pub fn Hub.leave(edit self, edit tx: Tx, player: Player) {
  // A racer's leaving is part of the race, and they can only do it once.
  claim (old @rooms).at(player.room).has_racer(player.name) or @keeps_leeway(old self, player)

  now = Clock.monotonic()
  @outboxes.remove(player)
  notices = @rooms.at_to_edit(player.room).leave(player.name, now)
  @deliver(edit tx, player.room, notices, now)
  if @rooms.at(player.room).members.is_empty() { @rooms.remove(player.room) }
}

pub fn Hub.obey(edit self, edit tx: Tx, player: Player, command: RoomCommand) fails Refusal {
  claim if command is :invite(_) | :dismiss(_) { @keeps_leeway(old self, player) }

  // Talk brings nobody nearer to being disconnected, not even the speaker, and stays in its room.
  claim if command is :say(_) {
    every anyone: Player {
      @outboxes.get(anyone)?.leeway() == (old @outboxes).get(anyone)?.leeway()
        and (anyone.room == player.room or @outboxes.get(anyone) == (old @outboxes).get(anyone))
    }
  }

  now = Clock.monotonic()
  notices = @rooms.at_to_edit(player.room).obey(player.name, command, now)
  @deliver(edit tx, player.room, notices, now)
}

// Moves on each race that has waited too long for a player, until the server stops.
pub fn keep_time() {
  while tasks.sleep(1s) is :woke {
    now = Clock.monotonic()
    overdue =
      shared_state.read(Shared, state => state.rooms.keys_where((_, room) => room.is_overdue(now)))
    for room_name in overdue {
      tasks.isolated(
        () => shared_state.change(Shared, (state, tx) => state.hurry(edit tx, room_name))
      ) catch why {
        Log.line("couldn't move a race on: {why}")
      }
    }
  }
}

fn Hub.hurry(edit self, edit tx: Tx, room_name: Str) {
  edit room = @rooms.get_to_edit(room_name) else return  // Its last member may have just left.
  now = Clock.monotonic()
  notices = room.keep_time(now)
  @deliver(edit tx, room_name, notices, now)
}

pub fn Hub.tell(edit self, edit tx: Tx, player: Player, text: Str) {
  claim @keeps_leeway(old self, player)

  @deliver(edit tx, player.room, [Notice { to: player.name, text }], Clock.monotonic())
}

pub fn Hub.outbox_size(self, player: Player) -> Size { @outboxes.at(player).text.size }

pub fn Hub.take_outbox(edit self, player: Player) -> Batch {
  @outboxes.at_to_edit(player).take_batch()
}

fn Hub.deliver(edit self, edit tx: Tx, room_name: Str, notices: [Notice], now: MonotonicTime) {
  claim every player: Player {
    (player.room == room_name
        and any notice in notices { notice.to == player.name and not notice.is_chatter })
      or @outboxes.get(player)?.leeway() == (old @outboxes).get(player)?.leeway()
  }

  claim every player: Player {
    player.room == room_name or @outboxes.get(player) == (old @outboxes).get(player)
  }

  for notice in notices {
    player = Player { room: room_name, name: notice.to }
    if @outboxes.at(player).skips(notice, now) { continue }
    @outboxes.at_to_edit(player).add(notice, now)
    tx.wake_all(player.notify())
  }
}
