// A room's computer hitchhikers: how they come and go, and what they're given to decide a move.
part of room

fn Room.invite(edit self, level: Level) -> List<Notice> fails Refusal {
  if @race is not none { fail Refusal.race_under_way }
  if @members.size >= max_members { fail Refusal.no_place_for_computer }
  var number = 1
  while @computers.any((name, _) => name.ends_with("-{number}")) { number += 1 }
  name = "{level.name}-{number}"
  @members.push(name)
  @computers[name] = level
  notice.chatter(@people(), arrival_of(name))
}

fn Room.dismiss(edit self, name: Str) -> List<Notice> fails Refusal {
  if @race is not none { fail Refusal.race_under_way }
  if not @computers.has(name) { fail Refusal.no_such_computer }
  @remove(name)
  notice.chatter(@people(), departure_of(name))
}

// Between races, the computer that was invited last gives up its place in a full room.
fn Room.make_room(edit self) -> List<Notice> fails Refusal {
  claim if succeeds {
    every notice in result { notice.is_chatter }
  }

  if @members.size < max_members { return [] }
  if @race is not none { fail Refusal.room_full }
  latest = @members.last_where(member => @computers.has(member)) else fail Refusal.room_full
  @dismiss(latest)
}

// The first computer that may act.
fn Room.next_computer(self) -> Text? {
  race = try @race
  @computers.keys().first_where(name => race.view(name).may_act)
}

fn Room.moves_of(self, name: Str) -> List<Move> {
  race = @race else panic("only a race has moves")
  computer.moves(@computers[name], race.view(name))
}

pub proof fn a_computer_knows_no_secrets(one: Room, other: Room, name: Str) {
  require one.computers.get(name) is some(level) and other.computers.get(name) == level
  require one.race is some(race) and other.race is some(twin) and race.looks_like(twin, name)

  claim one.moves_of(name) == other.moves_of(name)

  if one.race is some(first) and other.race is some(second) {
    race.a_view_has_no_secrets(first, second, name)
  }
}

// The computers' signs, once the race is over.
fn Room.open_signs(self) -> List<OpenSign> {
  // No person's sign is ever open, and nobody's is while the race is on.
  claim every open in result {
    @computers.has(open.owner)
      and @race is some(race)
      and race.phase is :over
      and race.view(open.owner).own?.sign.letters == open.letters
  }

  race = @race else panic("only a race has signs")
  if race.phase is not :over { return [] }
  @computers.keys().map(owner => {
    own = race.view(owner).own else panic("a computer is in every race that its room has")
    OpenSign { owner, letters: own.sign.letters }
  })
}
