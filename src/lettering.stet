// Makes up the signs that computer hitchhikers write.
import random { Rng }
import ./car
import ./plan
import ./race { min_towns, spare_sign }
import ./road_map { RoadMap, Town }
import ./sign { Sign, max_letters }

const max_easy_towns = 6
const sharp_drafts = 10  // With many more, sharp rivals would all hit on the same sign.

// Returns the fewest letters in which both `one` and `other` can be read.
fn weave(one: Str, other: Str) -> Text {
  // How many letters `one[i..]` and `other[j..]` can share is at `i * width + j`.
  width = other.size + 1
  var shared = List.filled((one.size + 1) * width, 0)
  for i in reverse 0..one.size {
    for j in reverse 0..other.size {
      at = i * width + j
      shared[at] = if one[i] == other[j] {
        shared[at + width + 1] + 1
      } else {
        max(shared[at + width], shared[at + 1])
      }
    }
  }

  var letters = "", i = 0, j = 0
  while i < one.size and j < other.size {
    is_shared = one[i] == other[j]
    is_from_one = is_shared or shared[(i + 1) * width + j] >= shared[i * width + j + 1]
    letters.add(if is_from_one { one[i..i + 1] } else { other[j..j + 1] })
    if is_from_one { i += 1 }
    if is_shared or not is_from_one { j += 1 }
  }

  letters + one[i..] + other[j..]
}

// Three towns near the start, down one road if it can, with no thought for what comes after them.
pub fn easy_letters(start: Town, towns: [Town], edit rng: Rng) -> Text {
  claim result.size <= 14 and 3 <= Sign(result).spelled_towns(towns).size <= 6

  near = car.towns_in_reach(start, towns)
  var trios = trios_below(near.size)
  rng.shuffle(edit trios)
  trios.sort_by(((a, b, c)) => not (near[a].leads_to(near[b]) and near[b].leads_to(near[c])))
  for (a, b, c) in trios {
    letters = weave(weave(near[a].name, near[b].name), near[c].name)
    if is_easy(letters, towns) { return letters }
  }

  panic("on every map, some three towns in the first two rows make an easy sign")
}

// Each choice of three different numbers, in rising order.
fn trios_below(limit: Size) -> List<(Int, Int, Int)> {
  var trios = List<(Int, Int, Int)>()
  for third in 0..limit {
    for second in 0..third {
      for first in 0..second { trios.push((first, second, third)) }
    }
  }

  trios
}

fn is_easy(letters: Str, towns: [Town]) -> Bool {
  letters.size <= max_letters
    and min_towns <= Sign(letters).spelled_towns(towns).size <= max_easy_towns
}

// The draft that's likely to reach the coast soonest.
pub fn sharp_letters(map: RoadMap, edit rng: Rng) -> Text {
  var drafts = List.filled_by(sharp_drafts, _ => draft(map, edit rng))
  drafts.retain(letters => Sign(letters).spelled_towns(map.towns).size >= min_towns)
  drafts.min_by(letters => plan.rounds_to_coast(letters, map.start(), map.towns))
    else spare_sign(map).letters
}

// Picks a way to the coast, and weaves in as many of its towns as fit, beginning with the last.
fn draft(map: RoadMap, edit rng: Rng) -> Text {
  var route = List<Town>(), here = map.start()
  while rng.choice(map.next_towns(here)) is some(next) {
    route.push(next)
    here = next
  }

  var letters = ""
  for _, town in reverse route {
    longer = weave(town.name, letters)
    if longer.size <= max_letters { letters = longer }
  }

  letters
}
