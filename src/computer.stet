// How a computer hitchhiker plays. It's given the view that a person would have in its place, and
// nothing else, and it answers with the moves that a person would type.
import fnv
import random { Rng }
import ./advice
import ./car { towns_in_reach }
import ./lettering
import ./plan
import ./race { Hitchhiker, Move }
import ./road_map { Town }
import ./view { View }

pub type Level = easy | sharp

// All that the computer does, now that it may act.
pub fn moves(level: Level, view: View) -> List<Move> {
  own = view.own else panic("a computer is in every race that its room has")
  match view.phase {
    :writing => [:write(write(level, view)), :ready]
    :asking => [ask(level, own, view)]
    :taking_back => [:take_back(letters_back(level, own, view))]
    :over => panic("nobody may act once a race is over")
  }
}

// The race's own random numbers decide the routes, so a computer may neither see nor use them up.
// Its whims come from its name and the map.
fn whims(view: View) -> Rng {
  random.new(fnv.hash_64(view.reader + view.map.picture(none)))
}

fn write(level: Level, view: View) -> Text {
  var rng = whims(view)
  match level {
    :easy => lettering.easy_letters(view.map.start(), view.map.towns, edit rng)
    :sharp => lettering.sharp_letters(view.map, edit rng)
  }
}

spec fn is_near(here: Town, town: Town) -> Bool { here.leads_to(town) and town.row <= here.row + 3 }

fn ask(level: Level, own: Hitchhiker, view: View) -> Move {
  // It shows a town that its sign spells up to three roads ahead, and passes only if there's none.
  claim match result {
    :show(name) => any town in view.map.towns {
      is_near(own.town, town) and town.name == name and own.sign.can_spell(town.name.bytes)
    }
    :show_places(places) => any town in view.map.towns {
      is_near(own.town, town) and own.sign.spells_at(places, town.name.bytes)
    }
    :pass => every town in view.map.towns {
      not (is_near(own.town, town) and own.sign.can_spell(town.name.bytes))
    }
    else => false
  }

  towns = own.sign.spelled_towns(towns_in_reach(own.town, view.map.towns))
  if towns.is_empty() { return :pass }
  match level {
    :easy =>
      :show((towns.first_where(town => is_mentioned(town, own.town, view)) else towns[0]).name)
    :sharp => :show_places(plan.best_request(own, view) else panic("a plan has every town"))
  }
}

fn is_mentioned(town: Town, here: Town, view: View) -> Bool {
  view.cars.any(car => car.at == here and car.route.has(town))
}

fn letters_back(level: Level, own: Hitchhiker, view: View) -> List<Int> {
  match level {
    :easy => {
      hints = advice.hints(own.sign, own.town, towns_in_reach(own.town, view.map.towns))
      hints.first()?.places else []
    }
    :sharp => plan.best_letters_back(own, view.map.towns)
  }
}
