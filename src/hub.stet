// The state that all connections share: the rooms, and what each player has yet to be sent.
// A change runs on a draft, so one that's refused or panics leaves everything as it was.
import random { Rng }
import rate_limit { Bucket, BucketLimit }
import shared_state { SharedState, Table, Tx, Visitor }
import tasks
import ./command { RoomCommand }
import ./notice { Notice }
import ./refusal { Refusal }
import ./room { Room }

// Chatter is counted apart from all other notices, so that it never takes up their room.
pub const max_outbox_size = 256 << 10  // A player who falls further behind is disconnected.
pub const max_chatter_size = 64 << 10  // A player who falls further behind misses some.

// How many bytes of chatter one player may be sent. Nothing can overtake what's already in their
// socket, and we can't tell how much of that they've read, so everyone is taken for a slow reader.
// At 5 KB a second, a whole burst takes 2.5 s. Ordinary chatter has to fit: 30 remarks at once and
// then two a second, at up to 340 bytes each.
const chatter_pace = BucketLimit { burst: 12 << 10, n: 1 << 10, per: 1s }

const too_slow = "Sorry, you fell too far behind.\n"
const output_added = tasks.Notify.new()

pub shared port Shared = SharedState<Hub>

// A name is only unique within its room.
pub data Player { room: Text, name: Text }

// Wakes the player's connection when there's something to send.
pub fn Player.notify(self) -> tasks.Notify { output_added.derive_from_text("{@room} {@name}") }

// If `is_last` is set, the connection ends once the text is sent.
pub type Outbox {
  pub readonly text: Text = "",
  pub readonly is_last: Bool = false,
  chatter_size: Size = 0,  // how much of the text is chatter
}
  // Nobody is cut off until they're 256 KiB behind, even if their socket holds nothing but chatter.
  claim if @is_last { @text.size - @chatter_size - too_slow.size >= 256 << 10 }
  claim @chatter_size <= max_chatter_size
  // Once it's full, nothing is added but chatter, or the one line that ends it.
  claim every method {
    (old self).leeway() > 0
      or @text.size - @chatter_size
        <= old @text.size
          - old @chatter_size
          + if @is_last and not old @is_last { too_slow.size } else { 0 }
  }

// How many more bytes would fill it, after which any notice but chatter disconnects the player.
spec fn Outbox.leeway(self) -> Int {
  if @is_last { -1 } else { max_outbox_size - (@text.size - @chatter_size) }
}

fn Outbox.skips(self, notice: Notice) -> Bool {
  @is_last or (notice.is_chatter and @chatter_size + notice.text.size + 1 > max_chatter_size)
}

fn Outbox.add(edit self, notice: Notice) {
  proved require not @skips(notice)

  claim @is_last == (not notice.is_chatter and (old self).leeway() <= 0)
  claim @text.size == old @text.size + if @is_last { too_slow.size } else { notice.text.size + 1 }

  if notice.is_chatter {
    @chatter_size += notice.text.size + 1
  } else if @text.size - @chatter_size >= max_outbox_size {
    @is_last = true
    return @text.add(too_slow)
  }

  @text.add(notice.text)
  @text.add("\n")
}

pub type Hub {
  rng: Rng,
  rooms: Table<Text, Room> = Table(),
  outboxes: Table<Player, Outbox> = Table(),
  chatter_allowances: Table<Player, Bucket> = Table(),
}

fn Hub.visit_tables(edit self, edit visitor: Visitor) {
  @rooms.visit(edit visitor)
  @outboxes.visit(edit visitor)
  @chatter_allowances.visit(edit visitor)
}

pub fn new(seed: u64) -> SharedState<Hub> {
  shared_state.new(Hub { rng: random.new(seed) }, Hub.visit_tables)
}

// Whether nobody but `exception` is any nearer to being disconnected than `before`.
spec fn Hub.keeps_leeway(self, before: Hub, exception: Player) -> Bool {
  every player: Player {
    player == exception or @outboxes.get(player)?.leeway() == before.outboxes.get(player)?.leeway()
  }
}

pub fn Hub.join(edit self, edit tx: Tx, player: Player) fails Refusal {
  claim @keeps_leeway(old self, player)

  if not @rooms.has(player.room) { @rooms.put(player.room, Room(@rng.next())) }
  notices = @rooms.at_to_edit(player.room).join(player.name)
  @outboxes.put(player, Outbox {})
  @chatter_allowances.put(player, Bucket.full(chatter_pace, Clock.monotonic()))
  @deliver(edit tx, player.room, notices)
}

pub fn Hub.leave(edit self, edit tx: Tx, player: Player) {
  // A racer's leaving is part of the race, and they can only do it once.
  claim (old @rooms).at(player.room).has_racer(player.name) or @keeps_leeway(old self, player)

  @outboxes.remove(player)
  @chatter_allowances.remove(player)
  notices = @rooms.at_to_edit(player.room).leave(player.name, Clock.monotonic())
  @deliver(edit tx, player.room, notices)
  if @rooms.at(player.room).members.is_empty() { @rooms.remove(player.room) }
}

pub fn Hub.obey(edit self, edit tx: Tx, player: Player, command: RoomCommand) fails Refusal {
  claim if command is :invite(_) | :dismiss(_) { @keeps_leeway(old self, player) }

  // Talk brings nobody nearer to being disconnected, not even the speaker, and stays in its room.
  claim if command is :say(_) {
    every anyone: Player {
      @outboxes.get(anyone)?.leeway() == (old @outboxes).get(anyone)?.leeway()
        and (anyone.room == player.room or @outboxes.get(anyone) == (old @outboxes).get(anyone))
    }
  }

  notices = @rooms.at_to_edit(player.room).obey(player.name, command, Clock.monotonic())
  @deliver(edit tx, player.room, notices)
}

// Moves on each race that has waited too long for a player, until the server stops.
pub fn keep_time() {
  while tasks.sleep(1s) is :woke {
    now = Clock.monotonic()
    overdue =
      shared_state.read(Shared, state => state.rooms.keys_where((_, room) => room.is_overdue(now)))
    for room_name in overdue {
      tasks.isolated(
        () => shared_state.change(Shared, (state, tx) => state.hurry(edit tx, room_name))
      ) catch why {
        Log.line("couldn't move a race on: {why}")
      }
    }
  }
}

fn Hub.hurry(edit self, edit tx: Tx, room_name: Str) {
  edit room = @rooms.get_to_edit(room_name) else return  // Its last member may have just left.
  notices = room.keep_time(Clock.monotonic())
  @deliver(edit tx, room_name, notices)
}

pub fn Hub.tell(edit self, edit tx: Tx, player: Player, text: Str) {
  claim @keeps_leeway(old self, player)

  @deliver(edit tx, player.room, [Notice { to: player.name, text }])
}

pub fn Hub.outbox_size(self, player: Player) -> Size { @outboxes.at(player).text.size }

pub fn Hub.take_outbox(edit self, player: Player) -> Outbox {
  replace(edit @outboxes.at_to_edit(player), Outbox {})
}

fn Hub.deliver(edit self, edit tx: Tx, room_name: Str, notices: [Notice]) {
  claim every player: Player {
    (player.room == room_name
        and any notice in notices { notice.to == player.name and not notice.is_chatter })
      or @outboxes.get(player)?.leeway() == (old @outboxes).get(player)?.leeway()
  }

  claim every player: Player {
    player.room == room_name or @outboxes.get(player) == (old @outboxes).get(player)
  }

  for notice in notices {
    player = Player { room: room_name, name: notice.to }
    if @outboxes.at(player).skips(notice) { continue }  // Editing a full outbox would copy it.
    if notice.is_chatter and not @spend_allowance(player, notice.text.size + 1) { continue }
    @outboxes.at_to_edit(player).add(notice)
    tx.wake_all(player.notify())
  }
}

// Returns false, and spends nothing, if the player can't be sent that much chatter yet.
fn Hub.spend_allowance(edit self, player: Player, size: Int) -> Bool {
  edit allowance = @chatter_allowances.at_to_edit(player)
  decision = allowance.try_take_many(chatter_pace, Clock.monotonic(), size) catch _ {
    panic("a burst has room for any one remark")
  }

  decision is :allowed
}
