// A cardboard sign. Its letters are written once, and after that only the crossings change.
// A "place" is a letter's position, counted from 0 here and from 1 in what players see.
part sign_proofs

import ./refusal { Refusal }
import ./road_map { Town }

pub const max_letters = 14
pub const max_letters_back = 3

pub type Sign { pub readonly letters: Text, pub readonly is_crossed: List<Bool> }
  claim @is_crossed.size == @letters.size
  // The letters never change, so neither does their order.
  claim every method { @letters == old @letters }

pub fn Sign.new(letters: Str) -> Sign {
  claim result.letters == letters and not result.is_crossed.has(true)

  Sign { letters, is_crossed: List.filled(letters.size, false) }
}

// What it means to spell: the places run from left to right, none of them is crossed out, and they
// hold the word's letters.
pub spec fn Sign.spells_at(self, places: [Int], word: [u8]) -> Bool {
  places.size == word.size
    and (every i in 1..places.size { places[i - 1] < places[i] })
    and every i, place in places {
      0 <= place < @letters.size and not @is_crossed[place] and @letters.bytes[place] == word[i]
    }
}

pub spec fn Sign.can_spell(self, word: [u8]) -> Bool {
  any places: List<Int> { @spells_at(places, word) }
}

// Returns the leftmost places that spell `word`.
pub fn Sign.find(self, word: [u8]) -> List<Int>? {
  claim if result is some(places) { @spells_at(places, word) }
  claim (result is not none) == @can_spell(word)

  var found = List<Int>()
  for place, letter in @letters.bytes {
    // No way of spelling the word gets ahead of this one.
    invariant every other: List<Int> {
      if @spells_at(other, word) and found.size < word.size { other[found.size] >= place }
    }

    if not @is_crossed[place] and word.get(found.size) == letter { found.push(place) }
  }

  if found.size == word.size { found } else { none }
}

pub fn Sign.spelled_towns(self, towns: [Town]) -> List<Town> {
  claim every town in towns {
    if @can_spell(town.name.bytes) { result.has(town) }
  }

  claim every town in result { towns.has(town) and @can_spell(town.name.bytes) }

  towns.filter(town => @find(town.name) is not none)
}

// Checks places that a player chose.
pub fn Sign.reads(self, places: [Int], word: [u8]) -> Bool {
  claim result == @spells_at(places, word)

  if places.size != word.size { return false }
  for i, place in places {
    if @letters.get(place) != word[i] or @is_crossed[place] { return false }
    if i > 0 and place <= places[i - 1] { return false }
  }

  true
}

// Whether this is `before` with every letter crossed out that isn't at one of `places`.
pub spec fn Sign.has_kept_only(self, places: [Int], before: Sign) -> Bool {
  @letters == before.letters and every place in 0..@letters.size {
    @is_crossed[place] == (before.is_crossed[place] or not places.has(place))
  }
}

pub fn Sign.cross_out_all_but(edit self, places: [Int]) {
  claim @has_kept_only(places, old self)

  @is_crossed = List.filled_by(@letters.size, place => @is_crossed[place] or not places.has(place))
}

pub spec fn Sign.crossed_count(self) -> Int { @is_crossed.count(is_crossed => is_crossed) }

// Whether these are three or fewer different letters, and each is crossed out.
pub spec fn Sign.may_take_back(self, places: [Int]) -> Bool {
  places.size <= 3 and every i, place in places {
    @is_crossed.get(place) == true and not places[..i].has(place)
  }
}

// Whether this is `before` with the letters at `places` back, and every other letter as it was.
pub spec fn Sign.has_taken_back(self, places: [Int], before: Sign) -> Bool {
  @letters == before.letters and every place in 0..@letters.size {
    @is_crossed[place] == (before.is_crossed[place] and not places.has(place))
  }
}

// Whether some letters could be taken back, after which the sign would spell `word`.
pub spec fn Sign.could_regain(self, word: [u8]) -> Bool {
  any places: List<Int> {
    @may_take_back(places)
      and any after: Sign { after.has_taken_back(places, self) and after.can_spell(word) }
  }
}

// Rubs out the crossings at `places`, or else changes nothing.
pub fn Sign.take_back(edit self, places: [Int]) fails Refusal {
  claim succeeds == (old self).may_take_back(places)
  claim if succeeds { @has_taken_back(places, old self) }
  claim @crossed_count() >= (old self).crossed_count() - 3
  claim if fails { self == old self }

  if places.size > max_letters_back { fail Refusal.too_many_letters_back }
  var is_crossed = copy @is_crossed
  for done, place in places {
    invariant is_crossed.count(each => each) == @crossed_count() - done
    invariant @may_take_back(places[..done])
    invariant is_crossed.size == @letters.size and every at in 0..@letters.size {
      is_crossed[at] == (@is_crossed[at] and not places[..done].has(at))
    }

    if is_crossed.get(place) != true { fail Refusal.not_crossed_out }
    is_crossed[place] = false
  }

  @is_crossed = is_crossed
}

// Whether the places run from left to right, stop before `end`, and hold the word's letters. Some
// may be crossed out.
spec fn Sign.hides_at(self, places: [Int], word: [u8], end: Int) -> Bool {
  places.size == word.size
    and (every i in 1..places.size { places[i - 1] < places[i] })
    and every i, place in places { 0 <= place < end and @letters.bytes.get(place) == word[i] }
}

spec fn Sign.crossed_among(self, places: [Int]) -> [Int] {
  places.filter(place => @is_crossed.get(place) == true)
}

// Whether `answer` has the crossed-out places in a way to read `word` before `end`, and no other
// way has fewer. It's none only if there's no way at all.
pub spec fn Sign.is_fewest_missing(self, answer: List<Int>?, word: [u8], end: Int) -> Bool {
  (if answer is some(missing) {
    any way: List<Int> { @hides_at(way, word, end) and @crossed_among(way) == missing }
  })
    and every way: List<Int> {
      if @hides_at(way, word, end) {
        answer is some(missing) and missing.size <= @crossed_among(way).size
      }
    }
}

// Returns the fewest crossed-out places that would have to come back for the sign to spell `word`.
pub fn Sign.missing_places(self, word: [u8]) -> List<Int>? {
  claim @is_fewest_missing(result, word, @letters.size)

  // The best answer so far for each prefix of the word, by its length.
  var best: List<List<Int>?> = List.filled(word.size + 1, none)
  best[0] = List<Int>()
  for place, letter in @letters.bytes {
    for length in reverse 0..word.size {
      // The shorter prefixes haven't been offered this letter yet, so none of them uses it twice.
      invariant every size in 0..=length { @is_fewest_missing(best[size], word[..size], place) }
      invariant every size in length + 1..=word.size {
        @is_fewest_missing(best[size], word[..size], place + 1)
      }

      proof one_more_letter(self, word[..length + 1], place, best[length], best[length + 1])
      if word[length] != letter { continue }
      var places = best[length] else continue
      if @is_crossed[place] { places.push(place) }
      if best[length + 1] is some(rival) and rival.size <= places.size { continue }
      best[length + 1] = places
    }
  }

  best[word.size]
}
