// A room is a group of players who race each other. Whoever joins during a race watches it.
// Some of the players may be computers. The race can't tell them from people.
part room_members, room_computers, room_talk, room_racing, room_clock

import random { Rng }
import ./command { RoomCommand, Topic }
import ./computer { Level }
import ./narration { OpenSign }
import ./notice { Notice, arrival_of, departure_of }
import ./race { Event, Move, Race }
import ./refusal { Refusal }
import ./remark { Remark, has_only_rows_from }

pub const max_members = 6

pub type Room {
  rng: Rng,
  pub readonly members: List<Text> = [],  // in order of joining
  computers: Map<Text, Level> = Map(),    // the members who aren't people, in the same order
  // The place in `members` just after whoever was first in line for the last race, or where they
  // would be if they hadn't left. It may be at the end, where the next to join will go.
  next_in_line: Size = 0,
  race: Race? = none,
  deadline: MonotonicTime? = none,  // when the race stops waiting for those who may act
}
  claim @members.size <= max_members
  claim @next_in_line <= @members.size
  // Whatever anyone does, and whoever runs out of time, the race isn't left waiting for a computer.
  claim every pub method {
    (old self).waits_for_a_computer() or not @waits_for_a_computer()
  }

pub fn Room.new(seed: u64) -> Room {
  claim not result.waits_for_a_computer()

  Room { rng: random.new(seed) }
}

spec fn Room.waits_for_a_computer(self) -> Bool {
  @race is some(race) and any name, _ in @computers { race.view(name).may_act }
}

// Whether a race is on, and `name` isn't in it. Such a person can come, go and type without limit,
// and the racers are told none of it.
spec fn Room.is_racing_without(self, name: Str) -> Bool {
  @race is some(race) and race.view(name).own is none
}

pub spec fn Room.has_racer(self, name: Str) -> Bool {
  @race is some(race) and race.view(name).own is not none
}

// Whether the notice tells of an arrival, now that the race is over. A race makes no other chatter.
spec fn Room.is_late_news(self, notice: Notice) -> Bool {
  @race is none and any name in @members { notice.text == arrival_of(name) }
}

pub fn Room.obey(edit self, name: Str, command: RoomCommand, now: MonotonicTime) -> List<Notice>
    fails Refusal {
  claim if succeeds and (old self).is_racing_without(name) {
    every notice in result {
      notice.to == name or (command is :say(_) and (old self).is_racing_without(notice.to))
    }
  }

  // Computers come and go only between races, and that's chatter.
  claim if succeeds and command is :invite(_) | :dismiss(_) {
    old @race is none and every notice in result { notice.is_chatter }
  }

  // Talk changes nothing here, not even a deadline, and a slow reader may miss it.
  claim if command is :say(_) { identical(self, old self) }
  claim if succeeds and command is :say(_) {
    every notice in result { notice.is_chatter and has_only_rows_from(name, notice.text) }
  }

  // Only whoever looks is told what they see.
  claim if command is :look(topic) and succeeds {
    result is [notice] and notice.to == name and notice.text == (old self).look(name, topic)
  }

  match command {
    :look(topic) => [Notice { to: name, text: @look(name, topic) }]
    :say(typed) => @say(name, remark.parse(typed))
    :invite(level) => @invite(level)
    :dismiss(guest) => @dismiss(guest)
    :start => @start_race(now)
    :play(move) => @play(name, move, now)
  }
}
