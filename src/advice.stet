// What a hitchhiker in the town `here` is told about their sign, before it's put into words.
import ./road_map { Town }
import ./sign { Sign, a_hint_works, max_letters_back, no_hint_is_missed }

// The towns that a sign spells, down the road and off the hitchhiker's way.
pub data Spelled { ahead: List<Town>, elsewhere: List<Town> }

pub fn spelled(sign: Sign, here: Town, towns: [Town]) -> Spelled {
  claim every town: Town {
    is_spelled = towns.has(town) and sign.can_spell(town.name.bytes)
    result.ahead.has(town) == (is_spelled and here.leads_to(town))
      and result.elsewhere.has(town) == (is_spelled and not here.leads_to(town))
  }

  all = sign.spelled_towns(towns)
  Spelled {
    ahead: all.filter(town => here.leads_to(town)),
    elsewhere: all.filter(town => not here.leads_to(town)),
  }
}

// A town down the road that the sign would spell, with the letters at `places` back.
pub data Hint { town: Town, places: List<Int> }

pub fn hints(sign: Sign, here: Town, towns: [Town]) -> List<Hint> {
  // Each hint can be followed, gains a new town, and spends as few letters as possible.
  claim every hint in result {
    word = hint.town.name.bytes
    towns.has(hint.town)
      and here.leads_to(hint.town)
      and not sign.can_spell(word)
      and sign.may_take_back(hint.places)
      and (every after: Sign {
        if after.has_taken_back(hint.places, sign) { after.can_spell(word) }
      })
      and sign.is_fewest_missing(hint.places, word, sign.letters.size)
  }

  // No town that could be gained is left out.
  claim every town in towns {
    if here.leads_to(town) and sign.could_regain(town.name.bytes) {
      sign.can_spell(town.name.bytes) or any hint in result { hint.town == town }
    }
  }

  var hints = List<Hint>()
  for town in towns {
    if not here.leads_to(town) { continue }
    missing = sign.missing_places(town.name)
    proof no_hint_is_missed(sign, town.name.bytes, missing)
    if missing is some(places) and 1 <= places.size <= max_letters_back {
      proof a_hint_works(sign, town.name.bytes, places)
      hints.push(Hint { town, places })
    }
  }

  hints
}
