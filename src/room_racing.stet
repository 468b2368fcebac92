// Runs a room's race from start to finish, and tells each person what they may know of it.
part of room

fn Room.start_race(edit self, now: MonotonicTime) -> List<Notice> fails Refusal {
  if @race is not none { fail Refusal.race_under_way }
  first = @pick_first_in_line()
  @race = Race(@members, @rng.next(), first)
  @run_race([:began], now)
}

fn Room.pick_first_in_line(edit self) -> Size {
  require not @members.is_empty()  // Only a member can start a race.

  first = if @next_in_line < @members.size { @next_in_line } else { 0 }
  @next_in_line = first + 1
  first
}

fn Room.play(edit self, name: Str, move: Move, now: MonotonicTime) -> List<Notice> fails Refusal {
  edit race = @race else fail Refusal.no_race
  events = race.play(name, move)
  @run_race(events, now)
}

// Tells of the events, and then has the computers move, until the race needs a person or is over.
fn Room.run_race(edit self, events: [Event], now: MonotonicTime) -> List<Notice> {
  claim not @waits_for_a_computer()
  claim every notice in result { not notice.is_chatter or @is_late_news(notice) }

  var notices = @narrate(events)
  @set_deadline(events, now)
  while @next_computer() is some(name) {
    for move in @moves_of(name) {
      edit race = @race else panic("only a race has moves")
      outcome = race.play(name, move) catch _ { panic("a computer makes only fair moves") }
      notices.append(@narrate(outcome))
      @set_deadline(outcome, now)
    }
  }

  if @race?.phase is some(:over) { notices + @end_race() } else { notices }
}

// Drops the race, and announces each watcher to those who joined before them.
fn Room.end_race(edit self) -> List<Notice> {
  people = @people()
  var notices = List<Notice>()
  for place, name in people {
    if @is_watching(name) {
      notices.append(notice.chatter(people[..place], arrival_of(name)))
    }
  }

  @race = none
  @deadline = none
  notices
}

// Tells each person what has just happened.
fn Room.narrate(self, events: [Event]) -> List<Notice> {
  claim every notice in result { not notice.is_chatter }

  // Each notice is worded from the view of the member who gets it, and the signs that are open.
  claim every notice in result {
    @race is some(race) and any event in events {
      narration.describe(event, race.view(notice.to), @open_signs()) == notice.text
    }
  }

  race = @race else panic("only a race has events")
  open_signs = @open_signs()
  var notices = List<Notice>()
  for member in @people() {
    view = race.view(member)
    for event in events {
      if narration.describe(event, view, open_signs) is some(text) {
        notices.push(Notice { to: member, text })
      }
    }
  }

  notices
}

fn Room.look(self, name: Str, topic: Topic) -> Text fails Refusal {
  if topic is :who and @race is none { return @roll_call() }
  race = @race else fail Refusal.no_race
  view = race.view(name)
  match topic {
    :map => narration.map_view(view)
    :sign => narration.sign_view(view) else fail Refusal.not_racing
    :cars => narration.cars_view(view)
    :who => "{@roll_call()}\n{narration.standings(view)}\nYet to act: {view.awaited.join(", ")}."
  }
}

pub proof fn a_look_has_no_secrets(one: Room, other: Room, name: Str, topic: Topic) {
  require one.members == other.members
  require one.race is some(race) and other.race is some(twin) and race.looks_like(twin, name)

  claim if one.look(name, topic) returns text { other.look(name, topic) == text }
  claim if one.look(name, topic) fails refusal { other.look(name, topic) fails refusal }

  if one.race is some(first) and other.race is some(second) {
    race.a_view_has_no_secrets(first, second, name)
  }
}
