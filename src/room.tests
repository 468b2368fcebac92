import ./bot
import ./race { change_other_signs, change_secret_stops }

test "only a new turn or phase restarts the clock" {
  start = Clock.monotonic()
  var room = Room(1)
  for name in ["ann", "bob", "cat"] { _ = room.join(name) }
  expect not room.is_overdue(start + 24h)

  _ = room.obey("ann", :start, start)
  _ = room.obey("ann", :play(:write("SMALRTOERNSEA")), start + 4m)
  _ = room.obey("bob", :play(:ready), start + 4m)
  expect room.keep_time(start + 299s).is_empty()
  expect room.keep_time(start + 5m).has(Notice { to: "bob", text: "cat ran out of time." })

  _ = room.leave("cat", start + 330s)
  expect not room.is_overdue(start + 359s) and room.is_overdue(start + 6m)
  _ = room.leave("ann", start + 350s)
  expect not room.is_overdue(start + 409s) and room.is_overdue(start + 410s)
  _ = room.leave("bob", start + 400s)
  expect not room.is_overdue(start + 24h)
}

type Person = ann | bob | cat
type Step = join(Person) | leave(Person) | send(Person, RoomCommand) | wait

test "whatever players do, their race ends once they fall silent" (seed: u64, steps: List<Step>) {
  var room = Room(seed), now = Clock.monotonic()
  for person in Person.all { _ = room.join(person.name) }
  _ = room.obey("ann", :start, now)
  for step in steps + List.filled(1 + 8 * 4, Step.wait) {
    now += 5m
    notices = match step {
      :join(person) => room.join(person.name)
      :leave(person) if room.members.has(person.name) => room.leave(person.name, now)
      :send(person, order) if room.members.has(person.name) => room.obey(person.name, order, now)
      else => room.keep_time(now)
    } catch _ {
      continue
    }

    expect notices.all(notice => room.members.has(notice.to))
  }

  expect room.race is none
}

// Lets everyone run out of time until the race is over, and returns whose turns came, in order.
fn Room.sit_out(edit self) -> List<Text> {
  var turns = List<Text>()
  while @deadline is some(deadline) {
    for notice in @keep_time(deadline) {
      if notice.text.contains("Your turn.") { turns.push(notice.to) }
    }
  }

  turns
}

// The model numbers each arrival, and remembers the number of whoever was last first in line.
test "turns go around in order of joining, whoever comes and goes" (seed: u64) {
  var room = Room(seed), rng = random.stream(seed, 1), now = Clock.monotonic()
  var present = List<(Int, Text)>(), last_first = -1, line = List<Text>()
  for step in 0..60 {
    name = "p{rng.below(4)}"
    if not present.any(((_, each)) => each == name) {
      _ = room.join(name)
      present.push((step, name))
    } else if rng.chance(0.4) {
      _ = room.leave(name, now)
      present.retain(((_, each)) => each != name)
      line.retain(each => each != name)
      if present.is_empty() { last_first = -1 }
    } else if line.is_empty() {
      _ = room.obey(name, :start, now)
      order = present.sorted_by(((number, _)) => (number <= last_first, number))
      last_first = order[0].0
      line = order.map(((_, each)) => each)
    } else {
      expect room.obey(name, :start, now) fails :race_under_way
      count = line.size
      expect room.sit_out()
        == List.filled_by(8 * count, turn => line[(turn / count + turn % count) % count])
      line.clear()
    }
  }
}

// The model is a list of names, in which a computer's has a hyphen.
test "people and computers come and go as they would on a plain list" (seed: u64) {
  var room = Room(seed), rng = random.stream(seed, 1), now = Clock.monotonic()
  var model = List<Text>()
  for _ in 0..100 {
    name = "p{rng.below(7)}"
    level = Level.all[rng.below(Level.all.size)]
    guest = "{level.name}-{rng.between(1, 5)}"
    if not model.has(name) {
      if model.size == 6 and model.find_last_where(each => each.has('-')) is some(latest) {
        model.remove(latest)
      }

      if model.size == 6 {
        expect room.join(name) fails :room_full
      } else {
        _ = room.join(name)
        model.push(name)
      }
    } else if rng.chance(0.3) {
      _ = room.leave(name, now)
      model.retain(each => each != name)
      if model.all(each => each.has('-')) { model.clear() }
    } else if model.has(guest) {
      _ = room.obey(name, :dismiss(guest), now)
      model.retain(each => each != guest)
    } else if model.size == 6 {
      expect room.obey(name, :invite(level), now) fails :no_place_for_computer
    } else {
      _ = room.obey(name, :invite(level), now)
      free = [1, 2, 3, 4, 5].filter(n => not model.any(each => each.cut('-').1 == "{n}"))
      model.push("{level.name}-{free[0]}")
    }

    expect room.members == model and room.computers.keys() == model.filter(each => each.has('-'))
  }
}

type Action = join(Text) | leave(Text) | send(Text, RoomCommand) | run_out_of_time

// Carries out the action, and returns all that `reader` is sent because of it.
fn Room.sent_to(edit self, reader: Str, action: Action) -> List<Text> {
  now = Clock.monotonic()
  notices = match action {
    :join(name) => @join(name)
    :leave(name) => @leave(name, now)
    :send(name, order) => @obey(name, order, now)
    :run_out_of_time => @keep_time(@deadline else now)
  } catch refusal {
    return if action is :send(name, _) and name == reader { [refusal.explanation()] } else { [] }
  }

  notices.filter(notice => notice.to == reader).map(notice => notice.text)
}

fn random_action(room: Room, race: Race, edit rng: Rng) -> Action {
  actor = race.awaited[if race.phase is :asking { 0 } else { rng.below(race.awaited.size) }]
  anyone = room.members[rng.below(room.members.size)]
  match rng.below(50) {
    0 => :leave(anyone)
    1 | 2 => :join("p{rng.below(4)}")
    3..=5 => :run_out_of_time
    6..=9 => :send(anyone, :look(Topic.all[rng.below(Topic.all.size)]))
    10..=14 => :send(anyone, :play(:show(race.map.towns[rng.below(race.map.towns.size)].name)))
    else => :send(actor, :play(bot.next_move(race.view(actor), edit rng)))
  }
}

// Returns a room and an action that `reader` must not be able to tell from the real ones.
fn other_world(room: Room, action: Action, reader: Str, edit rng: Rng) -> (Room, Action) {
  var twin = copy room
  edit race = twin.race else panic("a race is on")

  // Once the last turn is over, the cars leave and their routes are no secret.
  may_leave = race.awaited.size == 1 and action is :leave(_) | :send(_, :play(_)) | :run_out_of_time
  if not may_leave { change_secret_stops(edit race, edit rng) }

  // If the real sign can show a town, so can the other.
  var word = ""
  if action is :send(name, :play(:show(town)))
      and race.view(name).own?.sign.find(town) is not none {
    word = town
  }

  change_other_signs(edit race, reader, word, edit rng)
  other_action: Action = match action {
    :send(name, :play(move)) if name != reader => :send(name, :play(match move {
      :write(_) => :write(bot.random_letters(edit rng))
      :show(_) if word.is_empty() => :show("PARIS")
      :take_back(_) => {
        own = race.view(name).own else panic("only a hitchhiker takes letters back")
        :take_back(rng.sample(bot.crossed_places(own.sign), Size(rng.below(4))))
      }
      else => move
    }))
    else => action
  }

  (twin, other_action)
}

test "what a player or a watcher is sent doesn't depend on a secret" (seed: u64) {
  var room = Room(seed), rng = random.stream(seed, 1)
  for player in 0..4 { _ = room.join("p{player}") }
  _ = room.obey("p0", :start, Clock.monotonic())
  _ = room.join("watcher")
  while copy room.race is some(race) {
    action = random_action(room, race, edit rng)
    reader = copy room.members[rng.below(room.members.size)]
    (other_room, other_action) = other_world(room, action, reader, edit rng)
    var twin = other_room
    expect room.sent_to(reader, action) == twin.sent_to(reader, other_action)
    for topic in Topic.all {
      look = Action.send(reader, :look(topic))
      expect room.sent_to(reader, look) == twin.sent_to(reader, look)
    }
  }
}

// Each colon is followed by something, on its own line or indented below it.
fn expect_no_empty_list(text: Str) {
  lines = text.lines()
  for index, line in lines {
    expect not [" :", ": .", " ,"].any(hole => line.contains(hole)) and not line.ends_with(" ")
    if line.ends_with(":") { expect lines.get(index + 1)?.starts_with(" ") == true }
  }
}

// The heading over each town's cars names just the hitchhikers who are there.
fn expect_true_headings(cars: Str, race: Race) {
  for heading in cars.lines().filter_map(line => line.strip_prefix("Pulling up in ")) {
    (town, rest) = heading.cut(',')
    names = race.view("").positions.filter(each => each.town.name == town).map(each => each.name)
    expect rest
      == if names.is_empty() { " where nobody is waiting:" } else { " for {names.join(", ")}:" }
  }
}

test "whenever people go home, all that's printed still reads whole" (seed: u64) {
  var room = Room(seed), rng = random.stream(seed, 1)
  for player in 0..4 { _ = room.join("p{player}") }
  _ = room.obey("p0", :start, Clock.monotonic())
  _ = room.join("watcher")

  var steps_until_all_leave = rng.below(60)
  while copy room.race is some(race) {
    for reader in room.members {
      for topic in Topic.all {
        expect_no_empty_list(room.look(reader, topic) catch _ { "" })
      }

      expect_true_headings(room.look(reader, :cars), race)
    }

    steps_until_all_leave -= 1
    action = if steps_until_all_leave > 0 {
      random_action(room, race, edit rng)
    } else {
      Action.leave((rng.choice(race.view("").positions) else panic("a race has a hitchhiker")).name)
    }

    reader = copy room.members[rng.below(room.members.size)]
    for text in room.sent_to(reader, action) { expect_no_empty_list(text) }
  }
}

// Has people named like the computers in `levels` make the computers' moves, for as long as one of
// them may act. They decide in a race with other secrets. Returns all that p0 is sent.
fn Room.stand_in(
  edit self,
  levels: Map<Text, Level>,
  now: MonotonicTime,
  edit rng: Rng,
) -> List<Text> {
  var sent = List<Text>()
  while copy @race is some(race) {
    name = levels.keys().first_where(each => race.view(each).may_act) else break
    var imagined = copy race
    change_secret_stops(edit imagined, edit rng)
    change_other_signs(edit imagined, name, "", edit rng)
    for move in computer.moves(levels[name], imagined.view(name)) {
      sent += @obey(name, :play(move), now).filter(each => each.to == "p0").map(each => each.text)
    }
  }

  sent
}

test "a race with computers is the race that people would have, making their moves" (seed: u64) {
  var room = Room(seed), twin = Room(seed), rng = random.stream(seed, 1)
  for person in ["p0", "p1"] {
    _ = room.join(person)
    for _ in 0..rng.between(1, 2) {
      _ = room.obey(person, :invite(Level.all[rng.below(2)]), Clock.monotonic())
    }
  }

  for member in room.members { _ = twin.join(member) }
  for _ in 0..3 {
    var action = Action.send("p0", :start)
    loop {
      now = if action is :run_out_of_time { try room.deadline } else { Clock.monotonic() }
      sent = room.sent_to("p0", action).join("\n")
      expected = twin.sent_to("p0", action) + twin.stand_in(room.computers, now, edit rng)
      expect sent.lines().filter(line => not line.contains("'s sign was "))
        == expected.join("\n").lines()
      expect room.deadline == twin.deadline

      race = copy room.race else break
      expect not sent.contains("'s sign was ")
      actor = race.awaited[0]
      expect not room.computers.has(actor)
      move = bot.next_move(race.view(actor), edit rng)
      action = if rng.chance(0.1) { :run_out_of_time } else { :send(actor, :play(move)) }
    }
  }
}

test "whenever the last racer who's a person leaves, a watcher gets the rest at once" (seed: u64) {
  var room = Room(seed), rng = random.stream(seed, 1), now = Clock.monotonic()
  _ = room.join("p0")
  for _ in 0..4 { _ = room.obey("p0", :invite(Level.all[rng.below(2)]), now) }
  _ = room.obey("p0", :start, now)
  _ = room.join("watcher")
  for _ in 0..rng.below(4) {
    race = copy room.race else return
    _ = room.sent_to("p0", :send("p0", :play(bot.next_move(race.view("p0"), edit rng))))
  }

  if room.race is none { return }
  rest = room.sent_to("watcher", :leave("p0")).join("\n")
  expect room.race is none and room.deadline is none
  expect rest.lines().last_items(5)[..4].map(line => line.cut('\'').0).join(" ")
    == room.members[..4].join(" ")
  expect rest.size < 32 << 10  // A watcher may fall much further behind.
}

test "a race goes just as it would have in silence" (seed: u64) {
  var room = Room(seed), rng = random.stream(seed, 1)
  for player in 0..3 { _ = room.join("p{player}") }
  _ = room.obey("p0", :invite(:easy), Clock.monotonic())
  _ = room.obey("p0", :start, Clock.monotonic())
  _ = room.join("watcher")
  var silent = copy room
  while copy room.race is some(race) {
    people = room.people()
    speaker = people[rng.below(people.size)]
    racers = race.view("").positions.map(position => position.name)
    expect room.obey(speaker, :say("pass"), Clock.monotonic() + 10s).map(notice => notice.to)
      == people.filter(person => racers.has(speaker) or not racers.has(person))

    action = random_action(room, race, edit rng)
    expect room.sent_to(speaker, action) == silent.sent_to(speaker, action)
    expect room.deadline == silent.deadline
  }
}

// A person, and those who have joined after them and are still there, but haven't been announced.
data Acquaintance { name: Text, strangers: List<Text> = [] }

test "between races, I've been told once of everyone who came after me, in order" (seed: u64) {
  var room = Room(seed), rng = random.stream(seed, 1), now = Clock.monotonic()
  var people = List<Acquaintance>()
  for _ in 0..200 {
    name = "p{rng.below(5)}"
    notices = if not room.members.has(name) {
      welcome = room.join(name)
      for edit person in people { person.strangers.push(name) }
      people.push(Acquaintance { name })
      welcome
    } else if rng.chance(0.15) {
      people.retain(person => person.name != name)
      for edit person in people { person.strangers.retain(each => each != name) }
      room.leave(name, now)
    } else if copy room.race is some(race) {
      now += 5m
      actor = race.awaited[0]
      move: Move = if race.phase is :writing {
        :ready
      } else {
        bot.next_move(race.view(actor), edit rng)
      }

      if rng.chance(0.5) { room.keep_time(now) } else { room.obey(actor, :play(move), now) }
    } else {
      wants_company = room.computers.is_empty() and rng.chance(0.3)
      room.obey(name, if wants_company { :invite(:easy) } else { :start }, now)
    }

    for edit person in people {
      news = notices
        .filter(notice => notice.to == person.name)
        .filter(notice => notice.text.starts_with("p") and notice.text.ends_with(" walks up."))
      due = if room.race is none { replace(edit person.strangers, []) } else { List<Text>() }
      expect news
        == due.map(each => Notice { to: person.name, text: "{each} walks up.", is_chatter: true })
      expect notices.filter(notice => notice.to == person.name).last_items(news.size) == news
    }
  }
}
