// The terms in which a race's claims are stated. None of this is built, and the code that it judges
// doesn't call it.
part of race

spec fn Race.has_turn(self, name: Str) -> Bool {
  @hitchhikers.has(name) and match @phase {
    :writing | :taking_back => @awaited.has(name)
    :asking => @awaited.size > 0 and @awaited[0] == name
    :over => false
  }
}

// The one phase in which a move means anything.
spec fn phase_for(move: Move) -> Phase {
  match move {
    :write(_) | :ready => :writing
    :show(_) | :show_places(_) | :pass => :asking
    :take_back(_) => :taking_back
  }
}

// Whether `name` has asked for a ride, and has yet to take letters back for it.
spec fn Race.owes_letters_to(self, name: Str) -> Bool {
  (any request in @requests { request.rider == name })
    or (@phase is :taking_back and @awaited.has(name))
}

// Whether everyone but `exception` has the sign that they had `before`, crossings and all.
spec fn Race.keeps_signs(self, before: Race, exception: Str?) -> Bool {
  every name, now in @hitchhikers {
    name == exception or before.hitchhikers.get(name)?.sign == now.sign
  }
}

// Whether `move` turns the sign `before` into `now`.
spec fn changes_sign(move: Move, before: Sign, now: Sign) -> Bool {
  match move {
    :write(letters) => now.letters == letters and not now.is_crossed.has(true)
    :show(town_name) => any places: List<Int> {
      before.spells_at(places, town_name.bytes) and now.has_kept_only(places, before)
    }
    :show_places(places) => now.has_kept_only(places, before)
    :take_back(places) => before.may_take_back(places) and now.has_taken_back(places, before)
    :ready | :pass => now == before
  }
}

spec fn has_regained_a_letter(before: Sign, now: Sign) -> Bool {
  any place, was_crossed in before.is_crossed { was_crossed and now.is_crossed.get(place) != true }
}

// Whether the people in the race have moved just as `events` tell, and in no other way. `queue` has
// this round's requests in order of turn, and `yet_to_ask` has whoever's turn is still to come.
spec fn Race.has_moved_as_told(
  self,
  events: [Event],
  before: Race,
  queue: [Request],
  yet_to_ask: [Text],
) -> Bool {
  if any event in events { event is :cars_left(_, _, _) } {
    before.phase is :asking and yet_to_ask.is_empty() and every event in events {
      if event is :cars_left(cars, requests, rides) {
        cars == before.cars
          and requests == queue
          and matching.is_fair(rides, requests, cars)
          and @has_carried(requests, rides, before)
      }
    }
  } else {
    @keeps_towns(before)
      and @requests == queue
      and if before.phase is :asking { @awaited == yet_to_ask and @cars == before.cars }
  }
}

// Whether each rider with a seat has gone from beside the car to the town that they showed, and
// everyone else has stayed where they were.
spec fn Race.has_carried(self, requests: [Request], rides: [Int?], before: Race) -> Bool {
  (every index, request in requests {
    before.hitchhikers.get(request.rider)?.town == request.from
      and @hitchhikers.get(request.rider)?.town
        == if rides.get(index) is some(some(_)) { request.to } else { request.from }
  })
    and every name, now in @hitchhikers {
      before.hitchhikers.get(name)?.town == now.town
        or any request in requests { request.rider == name }
    }
}

spec fn Race.keeps_towns(self, before: Race) -> Bool {
  every name, now in @hitchhikers { before.hitchhikers.get(name)?.town == now.town }
}

// Whether `request` is what `name` asks for by making `move`.
spec fn Race.is_request_of(self, request: Request, name: Str, move: Move) -> Bool {
  request.rider == name
    and @map.towns.has(request.to)
    and @hitchhikers.get(name) is some(asker)
    and request.from == asker.town
    and match move {
      :show(town_name) => request.to.name == town_name
      :show_places(places) => asker.sign.spells_at(places, request.to.name.bytes)
      else => false
    }
}
