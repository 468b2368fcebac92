// A player for tests, who varies their sign and usually gets a long way down the road.
import random { Rng }
import ./race { Hitchhiker, Move }
import ./sign { Sign }
import ./view { View }

// A good sign, with one letter added and two swapped.
pub fn random_letters(edit rng: Rng) -> Text {
  var letters = copy "SMALRTOERNSEA".bytes
  letters.insert(rng.below(14), "SMALRTOEN"[rng.below(9)])
  letters.swap(rng.below(14), rng.below(14))
  letters.utf8_lossy()
}

pub fn crossed_places(sign: Sign) -> List<Int> {
  List.filled_by(sign.letters.size, place => place).filter(place => sign.is_crossed[place])
}

// The move is legal, except that a sign may turn out to spell too few towns.
pub fn next_move(view: View, edit rng: Rng) -> Move {
  Hitchhiker { town: here, sign } = view.own else panic("a watcher has no move")
  ahead = view.map.towns.filter(town => here.leads_to(town))
  match view.phase {
    :writing | :over => if rng.chance(0.7) { :write(random_letters(edit rng)) } else { :ready }
    :asking => {
      wanted = if rng.chance(0.8) {
        ahead.filter(town => view.cars.any(car => car.at == here and car.route.has(town)))
          + view.map.next_towns(here)
      } else {
        view.map.towns
      }

      :show((rng.choice(sign.spelled_towns(wanted)) else return :pass).name)
    }
    :taking_back => {
      if rng.chance(0.1) { return :take_back([]) }
      useful =
        ahead.filter_map(town => sign.missing_places(town.name)).filter(back => back.size <= 3)
      :take_back(rng.choice(useful.first_items(3)) else rng.sample(crossed_places(sign), 3))
    }
  }
}
