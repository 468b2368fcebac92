// A room is a group of players who race each other. Whoever joins during a race watches it.
import random { Rng }
import ./command { RoomCommand, Topic }
import ./narration
import ./race { Event, Race }
import ./refusal { Refusal }

pub const max_members = 6

// Lines for one member of the room, without the last line's ending. Chatter is news of who comes
// and goes between races. A stranger can cause any amount of it, so a slow reader may miss some.
pub data Notice { to: Text, text: Text, is_chatter: Bool = false }

pub type Room {
  rng: Rng,
  pub readonly members: List<Text> = [],  // in order of joining
  // The place in `members` just after whoever was first in line for the last race, or where they
  // would be if they hadn't left. It may be at the end, where the next to join will go.
  next_in_line: Size = 0,
  race: Race? = none,
  deadline: MonotonicTime? = none,  // when the race stops waiting for those who may act
}
  claim @members.size <= max_members
  claim @next_in_line <= @members.size

pub fn Room.new(seed: u64) -> Room { Room { rng: random.new(seed) } }

// Whether a race is on, and `name` isn't in it. Such a person can come, go and type without limit,
// so if others were told of it, they could fill a racer's outbox and have them disconnected.
spec fn Room.is_racing_without(self, name: Str) -> Bool {
  @race is some(race) and race.view(name).own is none
}

pub spec fn Room.has_racer(self, name: Str) -> Bool {
  @race is some(race) and race.view(name).own is not none
}

pub fn Room.join(edit self, name: Str) -> List<Notice> fails Refusal {
  claim if succeeds and old @race is not none {
    every notice in result { notice.to == name }
  }

  if @members.has(name) { fail Refusal.name_taken }
  if @members.size >= max_members { fail Refusal.room_full }
  (arrival, advice) = if @race is none {
    (@tell_everyone("{name} walks up."), "Once everyone is here, type: start")
  } else {
    (List<Notice>(), "A race is on. You can watch it, and be in the next.")
  }

  @members.push(name)
  welcome = "Welcome, {name}. {@roll_call()}\n{advice}"
  arrival + [Notice { to: name, text: welcome }]
}

pub fn Room.leave(edit self, name: Str, now: MonotonicTime) -> List<Notice> {
  claim if (old self).is_racing_without(name) { result.is_empty() }
  claim every notice in result { notice.is_chatter == (old @race is none) }

  @next_in_line = @members[..@next_in_line].count(member => member != name)
  @members.retain(member => member != name)
  departure = @tell_everyone("{name} has gone home.")
  edit race = @race else return departure
  if race.view(name).own is none { return [] }  // They were only watching.
  events = race.leave(name)
  departure + @follow(events, now)
}

pub fn Room.obey(edit self, name: Str, command: RoomCommand, now: MonotonicTime) -> List<Notice>
    fails Refusal {
  claim if succeeds and (old self).is_racing_without(name) {
    every notice in result { notice.to == name }
  }

  // Only whoever looks is told what they see.
  claim if command is :look(topic) and succeeds {
    result is [notice] and notice.to == name and notice.text == (old self).look(name, topic)
  }

  match command {
    :look(topic) => [Notice { to: name, text: @look(name, topic) }]
    :start => {
      if @race is not none { fail Refusal.race_under_way }
      first = @pick_first_in_line()
      @race = Race(@members, @rng.next(), first)
      @follow([:began], now)
    }
    :play(move) => {
      edit race = @race else fail Refusal.no_race
      events = race.play(name, move)
      @follow(events, now)
    }
  }
}

fn Room.pick_first_in_line(edit self) -> Size {
  require not @members.is_empty()  // Only a member can start a race.

  first = if @next_in_line < @members.size { @next_in_line } else { 0 }
  @next_in_line = first + 1
  first
}

fn Room.look(self, name: Str, topic: Topic) -> Text fails Refusal {
  if topic is :who and @race is none { return @roll_call() }
  race = @race else fail Refusal.no_race
  view = race.view(name)
  match topic {
    :map => narration.map_view(view)
    :sign => narration.sign_view(view) else fail Refusal.not_racing
    :cars => narration.cars_view(view)
    :who => "{@roll_call()}\n{narration.standings(view)}\nYet to act: {view.awaited.join(", ")}."
  }
}

pub proof fn a_look_has_no_secrets(one: Room, other: Room, name: Str, topic: Topic) {
  require one.members == other.members
  require one.race is some(race) and other.race is some(twin) and race.looks_like(twin, name)

  claim if one.look(name, topic) returns text { other.look(name, topic) == text }
  claim if one.look(name, topic) fails refusal { other.look(name, topic) fails refusal }

  if one.race is some(first) and other.race is some(second) {
    race.a_view_has_no_secrets(first, second, name)
  }
}

fn Room.roll_call(self) -> Text { "By the road: {@members.join(", ")}." }

pub fn Room.is_overdue(self, now: MonotonicTime) -> Bool {
  @deadline is some(deadline) and now >= deadline
}

pub fn Room.keep_time(edit self, now: MonotonicTime) -> List<Notice> {
  if not @is_overdue(now) { return [] }
  edit race = @race else panic("only a race has a deadline")
  events = race.time_out()
  @follow(events, now)
}

// Tells each member what has just happened, sets the next deadline, and drops a race that's over.
fn Room.follow(edit self, events: [Event], now: MonotonicTime) -> List<Notice> {
  // Each notice is worded from the view of the member who gets it.
  claim every notice in result {
    old @race is some(race) and any event in events {
      narration.describe(event, race.view(notice.to)) == notice.text
    }
  }

  race = @race else panic("only a race has events")
  var notices = List<Notice>()
  for member in @members {
    view = race.view(member)
    for event in events {
      if narration.describe(event, view) is some(text) { notices.push(Notice { to: member, text }) }
    }
  }

  for event in events {
    if event.time_allowed() is some(time) { @deadline = now + time }
  }

  if race.phase is :over {
    @race = none
    @deadline = none
  }

  notices
}

fn Room.tell_everyone(self, text: Str) -> List<Notice> {
  @members.map(member => Notice { to: member, text, is_chatter: @race is none })
}
