// Works out how far a sign can take a hitchhiker. Showing a town leaves just that town's letters,
// so a way to the coast is a chain of towns, each of which needs few letters beyond the last one's.
import ./car { is_in_reach }
import ./odds
import ./race { Hitchhiker, last_round }
import ./road_map { Town }
import ./sign { Sign, max_letters_back }
import ./view { View }

// What a dead end costs, in rounds for each mile that's left. Any chain to the coast is quicker.
const dead_end_cost = 0.2

// A set of places on a sign, with one bit for each.
type Places = u16

fn only(place: Int) -> Places { Places(1 << place) }

fn listed(places: Places) -> List<Int> {
  List.filled_by(sign.max_letters, place => place).filter(place => (places & only(place)) != 0)
}

fn uncrossed(sign: Sign) -> Places {
  var places: Places = 0
  for place, is_crossed in sign.is_crossed {
    if not is_crossed { places |= only(place) }
  }

  places
}

// Every way to read `word` in `letters`, from the place `start` on.
// allow(may-not-terminate): each call has one letter fewer of a town's name
fn readings(letters: Str, word: Str, start: Int = 0) -> List<Places> {
  if word.is_empty() { return [0] }
  var found = List<Places>()
  for place in start..letters.size {
    if letters[place] != word[0] { continue }
    for rest in readings(letters, word[1..], place + 1) { found.push(rest | only(place)) }
  }

  found
}

// One way to show a town, and about how many rounds it would then take from there to the coast.
data Leg { town: read Town, places: Places, rounds_after: F64 }

// About how many rounds it takes from `here` to the coast, by showing this until a car comes.
fn Leg.rounds_from(self, here: Town) -> F64 {
  1.0 / odds.of_a_later_car(here, @town) + @rounds_after
}

fn Leg.can_follow(self, here: Town, kept: Places) -> Bool {
  (@places & ~kept).count_ones() <= max_letters_back and is_in_reach(here, @town)
}

// Every leg that can be read in `letters`. The towns are in the map's order.
fn legs_of(letters: Str, towns: [Town]) -> List<Leg> {
  claim every leg in result { towns.has(leg.town) }

  var legs = List<Leg>()
  for index in reverse 0..towns.size {
    town = towns[index]
    for places in readings(letters, town.name) {
      rounds_after = rounds_to_go(town, places, legs)
      legs.push(Leg { town, places, rounds_after })
    }
  }

  legs
}

// About how many rounds it takes to the coast, for someone who has `kept` and is owed letters.
fn rounds_to_go(here: Town, kept: Places, legs: [Leg]) -> F64 {
  var best = F64(here.miles) * dead_end_cost
  for leg in legs {
    if leg.can_follow(here, kept) { best = min(best, leg.rounds_from(here)) }
  }

  best
}

// About how many rounds it takes a new sign to get from `start` to the coast.
pub fn rounds_to_coast(letters: Str, start: Town, towns: [Town]) -> F64 {
  rounds_to_go(start, Places.max_value(), legs_of(letters, towns))
}

// The letters to show. Returns none if the sign spells no town that a car could get to.
pub fn best_request(own: Hitchhiker, view: View) -> List<Int>? {
  claim if result is some(places) {
    any town in view.map.towns {
      is_in_reach(own.town, town) and own.sign.spells_at(places, town.name.bytes)
    }
  }

  here = own.town
  legs = legs_of(own.sign.letters, view.map.towns)
  choices = legs.filter(
    leg => is_in_reach(here, leg.town) and own.sign.reads(listed(leg.places), leg.town.name)
  )
  best = try choices.min_by(leg => {
    chance = odds.of_a_seat(here, leg.town, view)
    if view.round == last_round { return chance * F64(leg.town.miles - here.miles) }
    chance * leg.rounds_after + (1.0 - chance) * rounds_to_go(here, leg.places, legs)
  })

  listed(best.places)
}

// The letters for the best next leg, and for as many others as there are letters to spare.
pub fn best_letters_back(own: Hitchhiker, towns: [Town]) -> List<Int> {
  kept = uncrossed(own.sign)
  choices = legs_of(own.sign.letters, towns).filter(leg => leg.can_follow(own.town, kept))
  var back: Places = 0
  for leg in choices.sorted_by(leg => leg.rounds_from(own.town)) {
    more = back | (leg.places & ~kept)
    if more.count_ones() <= max_letters_back { back = more }
  }

  listed(back)
}
