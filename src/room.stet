// A room is a group of players who race each other. Whoever joins during a race watches it.
// Some of the players may be computers. The race can't tell them from people.
import random { Rng }
import ./command { RoomCommand, Topic }
import ./computer { Level }
import ./narration { OpenSign }
import ./notice { Notice, arrival_of, departure_of }
import ./race { Event, Move, Race }
import ./refusal { Refusal }
import ./remark { Remark, has_only_rows_from }

pub const max_members = 6

pub type Room {
  rng: Rng,
  pub readonly members: List<Text> = [],  // in order of joining
  computers: Map<Text, Level> = Map(),    // the members who aren't people, in the same order
  // The place in `members` just after whoever was first in line for the last race, or where they
  // would be if they hadn't left. It may be at the end, where the next to join will go.
  next_in_line: Size = 0,
  race: Race? = none,
  deadline: MonotonicTime? = none,  // when the race stops waiting for those who may act
}
  claim @members.size <= max_members
  claim @next_in_line <= @members.size
  // Whatever anyone does, and whoever runs out of time, the race isn't left waiting for a computer.
  claim every pub method {
    (old self).waits_for_a_computer() or not @waits_for_a_computer()
  }

pub fn Room.new(seed: u64) -> Room {
  claim not result.waits_for_a_computer()

  Room { rng: random.new(seed) }
}

spec fn Room.waits_for_a_computer(self) -> Bool {
  @race is some(race) and any name, _ in @computers { race.view(name).may_act }
}

// Whether a race is on, and `name` isn't in it. Such a person can come, go and type without limit,
// and the racers are told none of it.
spec fn Room.is_racing_without(self, name: Str) -> Bool {
  @race is some(race) and race.view(name).own is none
}

pub spec fn Room.has_racer(self, name: Str) -> Bool {
  @race is some(race) and race.view(name).own is not none
}

// Whether the notice tells of an arrival, now that the race is over. A race makes no other chatter.
spec fn Room.is_late_news(self, notice: Notice) -> Bool {
  @race is none and any name in @members { notice.text == arrival_of(name) }
}

pub fn Room.join(edit self, name: Str) -> List<Notice> fails Refusal {
  claim if succeeds and old @race is not none {
    every notice in result { notice.to == name }
  }

  claim if succeeds {
    every notice in result { notice.to == name or notice.is_chatter }
  }

  // Only a computer can be displaced, and only by a join that succeeds between races.
  claim every member in old @members {
    @members.has(member) or (succeeds and old @race is none and (old @computers).has(member))
  }

  if @members.has(name) { fail Refusal.name_taken }
  departure = @make_room()
  (arrival, advice) = if @race is none {
    (notice.chatter(@people(), arrival_of(name)), "Once everyone is here, type: start")
  } else {
    (List<Notice>(), "A race is on. You can watch it, and be in the next.")
  }

  offer = if @members.is_empty() {
    "\nFor company, type: invite easy, or: invite sharp"
  } else {
    ""
  }

  @members.push(name)
  welcome = "Welcome, {name}. {@roll_call()}\n{advice}{offer}"
  departure + arrival + [Notice { to: name, text: welcome }]
}

// Between races, the computer that was invited last gives up its place in a full room.
fn Room.make_room(edit self) -> List<Notice> fails Refusal {
  claim if succeeds {
    every notice in result { notice.is_chatter }
  }

  if @members.size < max_members { return [] }
  if @race is not none { fail Refusal.room_full }
  latest = @members.last_where(member => @computers.has(member)) else fail Refusal.room_full
  @dismiss(latest)
}

pub fn Room.leave(edit self, name: Str, now: MonotonicTime) -> List<Notice> {
  claim if (old self).is_racing_without(name) { result.is_empty() }
  claim every notice in result {
    if old @race is none {
      notice.is_chatter
    } else {
      not notice.is_chatter or @is_late_news(notice)
    }
  }

  @remove(name)
  if @people().is_empty() {
    self = Room { rng: @rng }  // The computers go too.
    return []
  }

  if @is_watching(name) { return [] }
  edit race = @race else return notice.chatter(@people(), departure_of(name))
  events = race.leave(name)
  notice.essential(@people(), departure_of(name)) + @run_race(events, now)
}

fn Room.remove(edit self, name: Str) {
  @next_in_line = @members[..@next_in_line].count(member => member != name)
  @members.retain(member => member != name)
  @computers.retain((each, _) => each != name)
}

fn Room.dismiss(edit self, name: Str) -> List<Notice> fails Refusal {
  if @race is not none { fail Refusal.race_under_way }
  if not @computers.has(name) { fail Refusal.no_such_computer }
  @remove(name)
  notice.chatter(@people(), departure_of(name))
}

pub fn Room.obey(edit self, name: Str, command: RoomCommand, now: MonotonicTime) -> List<Notice>
    fails Refusal {
  claim if succeeds and (old self).is_racing_without(name) {
    every notice in result {
      notice.to == name or (command is :say(_) and (old self).is_racing_without(notice.to))
    }
  }

  // Computers come and go only between races, and that's chatter.
  claim if succeeds and command is :invite(_) | :dismiss(_) {
    old @race is none and every notice in result { notice.is_chatter }
  }

  // Talk changes nothing here, not even a deadline, and a slow reader may miss it.
  claim if command is :say(_) { identical(self, old self) }
  claim if succeeds and command is :say(_) {
    every notice in result { notice.is_chatter and has_only_rows_from(name, notice.text) }
  }

  // Only whoever looks is told what they see.
  claim if command is :look(topic) and succeeds {
    result is [notice] and notice.to == name and notice.text == (old self).look(name, topic)
  }

  match command {
    :look(topic) => [Notice { to: name, text: @look(name, topic) }]
    :say(typed) => @say(name, remark.parse(typed))
    :invite(level) => @invite(level)
    :dismiss(guest) => @dismiss(guest)
    :start => @start_race(now)
    :play(move) => @play(name, move, now)
  }
}

// Nobody outside a race can have anything sent to those in it, so only watchers hear a watcher.
fn Room.say(self, speaker: Str, words: Remark) -> List<Notice> {
  claim every person: Text {
    (any notice in result { notice.to == person })
      == (@members.has(person)
        and not @computers.has(person)
        and not (@is_racing_without(speaker) and @has_racer(person)))
  }

  listeners = if @is_watching(speaker) { @watchers() } else { @people() }
  text = remark.quote(speaker, words)  // As one notice, its lines are sent or skipped together.
  notice.chatter(listeners, text)
}

fn Room.invite(edit self, level: Level) -> List<Notice> fails Refusal {
  if @race is not none { fail Refusal.race_under_way }
  if @members.size >= max_members { fail Refusal.no_place_for_computer }
  var number = 1
  while @computers.any((name, _) => name.ends_with("-{number}")) { number += 1 }
  name = "{level.name}-{number}"
  @members.push(name)
  @computers[name] = level
  notice.chatter(@people(), arrival_of(name))
}

fn Room.start_race(edit self, now: MonotonicTime) -> List<Notice> fails Refusal {
  if @race is not none { fail Refusal.race_under_way }
  first = @pick_first_in_line()
  @race = Race(@members, @rng.next(), first)
  @run_race([:began], now)
}

fn Room.play(edit self, name: Str, move: Move, now: MonotonicTime) -> List<Notice> fails Refusal {
  edit race = @race else fail Refusal.no_race
  events = race.play(name, move)
  @run_race(events, now)
}

fn Room.pick_first_in_line(edit self) -> Size {
  require not @members.is_empty()  // Only a member can start a race.

  first = if @next_in_line < @members.size { @next_in_line } else { 0 }
  @next_in_line = first + 1
  first
}

fn Room.look(self, name: Str, topic: Topic) -> Text fails Refusal {
  if topic is :who and @race is none { return @roll_call() }
  race = @race else fail Refusal.no_race
  view = race.view(name)
  match topic {
    :map => narration.map_view(view)
    :sign => narration.sign_view(view) else fail Refusal.not_racing
    :cars => narration.cars_view(view)
    :who => "{@roll_call()}\n{narration.standings(view)}\nYet to act: {view.awaited.join(", ")}."
  }
}

pub proof fn a_look_has_no_secrets(one: Room, other: Room, name: Str, topic: Topic) {
  require one.members == other.members
  require one.race is some(race) and other.race is some(twin) and race.looks_like(twin, name)

  claim if one.look(name, topic) returns text { other.look(name, topic) == text }
  claim if one.look(name, topic) fails refusal { other.look(name, topic) fails refusal }

  if one.race is some(first) and other.race is some(second) {
    race.a_view_has_no_secrets(first, second, name)
  }
}

fn Room.roll_call(self) -> Text { "By the road: {@members.join(", ")}." }

pub fn Room.is_overdue(self, now: MonotonicTime) -> Bool {
  @deadline is some(deadline) and now >= deadline
}

pub fn Room.keep_time(edit self, now: MonotonicTime) -> List<Notice> {
  if not @is_overdue(now) { return [] }
  edit race = @race else panic("only a race has a deadline")
  events = race.time_out()
  @run_race(events, now)
}

// Tells of the events, and then has the computers move, until the race needs a person or is over.
fn Room.run_race(edit self, events: [Event], now: MonotonicTime) -> List<Notice> {
  claim not @waits_for_a_computer()
  claim every notice in result { not notice.is_chatter or @is_late_news(notice) }

  var notices = @narrate(events)
  @set_deadline(events, now)
  while @next_computer() is some(name) {
    for move in @moves_of(name) {
      edit race = @race else panic("only a race has moves")
      outcome = race.play(name, move) catch _ { panic("a computer makes only fair moves") }
      notices.append(@narrate(outcome))
      @set_deadline(outcome, now)
    }
  }

  if @race?.phase is some(:over) { notices + @end_race() } else { notices }
}

// Drops the race, and announces each watcher to those who joined before them.
fn Room.end_race(edit self) -> List<Notice> {
  people = @people()
  var notices = List<Notice>()
  for place, name in people {
    if @is_watching(name) {
      notices.append(notice.chatter(people[..place], arrival_of(name)))
    }
  }

  @race = none
  @deadline = none
  notices
}

// The clock starts again at each event that calls on someone to act.
fn Room.set_deadline(edit self, events: [Event], now: MonotonicTime) {
  for event in events {
    if event.time_allowed() is some(time) { @deadline = now + time }
  }
}

fn Room.is_watching(self, name: Str) -> Bool { @race is some(race) and race.view(name).own is none }

fn Room.watchers(self) -> List<Text> { @people().filter(person => @is_watching(person)) }

// The first computer that may act.
fn Room.next_computer(self) -> Text? {
  race = try @race
  @computers.keys().first_where(name => race.view(name).may_act)
}

fn Room.moves_of(self, name: Str) -> List<Move> {
  race = @race else panic("only a race has moves")
  computer.moves(@computers[name], race.view(name))
}

pub proof fn a_computer_knows_no_secrets(one: Room, other: Room, name: Str) {
  require one.computers.get(name) is some(level) and other.computers.get(name) == level
  require one.race is some(race) and other.race is some(twin) and race.looks_like(twin, name)

  claim one.moves_of(name) == other.moves_of(name)

  if one.race is some(first) and other.race is some(second) {
    race.a_view_has_no_secrets(first, second, name)
  }
}

// Tells each person what has just happened.
fn Room.narrate(self, events: [Event]) -> List<Notice> {
  claim every notice in result { not notice.is_chatter }

  // Each notice is worded from the view of the member who gets it, and the signs that are open.
  claim every notice in result {
    @race is some(race) and any event in events {
      narration.describe(event, race.view(notice.to), @open_signs()) == notice.text
    }
  }

  race = @race else panic("only a race has events")
  open_signs = @open_signs()
  var notices = List<Notice>()
  for member in @people() {
    view = race.view(member)
    for event in events {
      if narration.describe(event, view, open_signs) is some(text) {
        notices.push(Notice { to: member, text })
      }
    }
  }

  notices
}

// The computers' signs, once the race is over.
fn Room.open_signs(self) -> List<OpenSign> {
  // No person's sign is ever open, and nobody's is while the race is on.
  claim every open in result {
    @computers.has(open.owner)
      and @race is some(race)
      and race.phase is :over
      and race.view(open.owner).own?.sign.letters == open.letters
  }

  race = @race else panic("only a race has signs")
  if race.phase is not :over { return [] }
  @computers.keys().map(owner => {
    own = race.view(owner).own else panic("a computer is in every race that its room has")
    OpenSign { owner, letters: own.sign.letters }
  })
}

fn Room.people(self) -> List<Text> { @members.filter(member => not @computers.has(member)) }
