// Who is in a room, and what its people are told as they come and go.
part of room

pub fn Room.join(edit self, name: Str) -> List<Notice> fails Refusal {
  claim if succeeds and old @race is not none {
    every notice in result { notice.to == name }
  }

  claim if succeeds {
    every notice in result { notice.to == name or notice.is_chatter }
  }

  // Only a computer can be displaced, and only by a join that succeeds between races.
  claim every member in old @members {
    @members.has(member) or (succeeds and old @race is none and (old @computers).has(member))
  }

  if @members.has(name) { fail Refusal.name_taken }
  departure = @make_room()
  (arrival, advice) = if @race is none {
    (notice.chatter(@people(), arrival_of(name)), "Once everyone is here, type: start")
  } else {
    (List<Notice>(), "A race is on. You can watch it, and be in the next.")
  }

  offer = if @members.is_empty() {
    "\nFor company, type: invite easy, or: invite sharp"
  } else {
    ""
  }

  @members.push(name)
  welcome = "Welcome, {name}. {@roll_call()}\n{advice}{offer}"
  departure + arrival + [Notice { to: name, text: welcome }]
}

pub fn Room.leave(edit self, name: Str, now: MonotonicTime) -> List<Notice> {
  claim if (old self).is_racing_without(name) { result.is_empty() }
  claim every notice in result {
    if old @race is none {
      notice.is_chatter
    } else {
      not notice.is_chatter or @is_late_news(notice)
    }
  }

  @remove(name)
  if @people().is_empty() {
    self = Room { rng: @rng }  // The computers go too.
    return []
  }

  if @is_watching(name) { return [] }
  edit race = @race else return notice.chatter(@people(), departure_of(name))
  events = race.leave(name)
  notice.essential(@people(), departure_of(name)) + @run_race(events, now)
}

fn Room.remove(edit self, name: Str) {
  @next_in_line = @members[..@next_in_line].count(member => member != name)
  @members.retain(member => member != name)
  @computers.retain((each, _) => each != name)
}

fn Room.people(self) -> List<Text> { @members.filter(member => not @computers.has(member)) }

fn Room.is_watching(self, name: Str) -> Bool { @race is some(race) and race.view(name).own is none }

fn Room.watchers(self) -> List<Text> { @people().filter(person => @is_watching(person)) }

fn Room.roll_call(self) -> Text { "By the road: {@members.join(", ")}." }
