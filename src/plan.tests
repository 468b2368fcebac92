import random
import ./bot
import ./race { Race }

test "every way to read a word is found" (seed: u64) {
  var rng = random.new(seed)
  sign = Sign(bot.random_letters(edit rng).first_bytes(10))
  word = each("MAR", "SALT", "ALTON")
  every_choice = List.filled_by(1 << 10, bits => Places(bits))
  expect readings(sign.letters, word).sorted() == every_choice.filter(
    places => places.count_ones() == word.size and sign.reads(listed(places), word)
  )
}

// road_map.tests draws this seed's map.
const map = Race([], 1).map

fn town(name: Str) -> Town { map.town_named(name) else panic("the map has no such town") }

fn rounds_for(letters: Str) -> F64 { rounds_to_coast(letters, map.start(), map.towns) }

test "a chain that gets nearer to the coast is better" {
  expect rounds_for("SELMORSE") < rounds_for("MORSE") < rounds_for("ORE")
}

test "a town is no help if it's too far on, or off the way" {
  expect rounds_for("ELMORE") == rounds_for("ORE")
  expect rounds_for("MORNSEA") == rounds_for("MORSE")
}

test "nor if it needs a fourth letter back" {
  legs = legs_of("SELMORSE", map.towns)
  morse = readings("SELMORSE", "MORSE")[0]
  dead_end = rounds_to_go(town("MORSE"), morse, [])
  expect rounds_to_go(town("MORSE"), morse, legs) < dead_end
  expect rounds_to_go(town("MORSE"), morse & ~only(3), legs) == dead_end
}

test "letters are taken back for the best leg" {
  var sign = Sign("SELMORSTE")
  sign.cross_out_all_but([4, 5, 8])
  sign.take_back(best_letters_back(Hitchhiker { town: town("ORE"), sign }, map.towns))
  expect sign.spelled_towns(map.towns).map(each => each.name) == ["ORE", "MORSE"]
}

test "the best request keeps the letters that lead on" {
  var race = Race(["ann"], 1)
  _ = race.play("ann", :write("ORESELMORSE"))
  _ = race.play("ann", :ready)
  view = race.view("ann")
  places = try best_request(try view.own, view)

  // The leftmost ORE shares no letter with MORSE, and this one shares the R and the E.
  expect places is [0 | 7, 8, 10]
}
