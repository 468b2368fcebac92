// All that one person may know of a race. Narration works from this alone, so it can't give away a
// secret stop or someone else's sign. Anything that's added here is told to that person.
import ./car { CarView, Request }
import ./race { Hitchhiker, Phase }
import ./road_map { RoadMap, Town }

pub data Position { name: Str, town: read Town }

pub data View {
  reader: Str,
  own: read Hitchhiker?,  // none for someone who is only watching
  may_act: Bool,
  map: read RoadMap,
  phase: Phase,
  round: Int,
  awaited: [Text],
  positions: List<Position>,
  cars: List<CarView>,
  requests: [Request],  // the towns that have been held up for those cars
}

// Everyone who is nearest the coast. At the end of the race they share the win.
pub fn View.leaders(self) -> List<Position> {
  claim every leader in result { @positions.has(leader) }
  claim every position in @positions {
    result.has(position) == every other in @positions { position.town.miles <= other.town.miles }
  }

  @positions.filter(position => not @positions.any(other => other.town.miles < position.town.miles))
}
