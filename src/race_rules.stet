// The terms in which a race's claims are stated. None of this is built, and the code that it judges
// doesn't call it.
part of race

spec fn Race.has_turn(self, name: Str) -> Bool {
  @hitchhikers.has(name) and match @phase {
    :writing | :taking_back => @awaited.has(name)
    :asking => @awaited.size > 0 and @awaited[0] == name
    :over => false
  }
}

// Whether `name` has asked for a ride, and has yet to take letters back for it.
spec fn Race.owes_letters_to(self, name: Str) -> Bool {
  (any request in @requests { request.rider == name })
    or (@phase is :taking_back and @awaited.has(name))
}

// Whether everyone but `exception` has the sign that they had `before`, crossings and all.
spec fn Race.keeps_signs(self, before: Race, exception: Str?) -> Bool {
  every name, now in @hitchhikers {
    name == exception or before.hitchhikers.get(name)?.sign == now.sign
  }
}

// Whether `move` turns the sign `before` into `now`.
spec fn changes_sign(move: Move, before: Sign, now: Sign) -> Bool {
  match move {
    :write(letters) => now.letters == letters and not now.is_crossed.has(true)
    :show(town_name) => any places: List<Int> {
      before.spells_at(places, town_name.bytes) and now.has_kept_only(places, before)
    }
    :show_places(places) => now.has_kept_only(places, before)
    :take_back(places) => before.may_take_back(places) and now.has_taken_back(places, before)
    :ready | :pass => now == before
  }
}

spec fn has_regained_a_letter(before: Sign, now: Sign) -> Bool {
  any place, was_crossed in before.is_crossed { was_crossed and now.is_crossed.get(place) != true }
}
