// Why `missing_places` finds the best answer, and why a player can rely on it.
part of sign

// Taking back the missing letters is allowed if they're few enough, and then the sign spells the
// word.
pub proof fn a_hint_works(sign: Sign, word: [u8], missing: List<Int>) {
  require sign.is_fewest_missing(missing, word, sign.letters.size)
  claim missing.size > 3 or sign.may_take_back(missing)
  claim every after: Sign {
    if after.has_taken_back(missing, sign) { after.can_spell(word) }
  }
}

// If taking letters back would let the sign spell a new word, then one to three are missing.
pub proof fn no_hint_is_missed(sign: Sign, word: [u8], answer: List<Int>?) {
  require sign.is_fewest_missing(answer, word, sign.letters.size)
  claim (answer is some(missing) and missing.is_empty()) == sign.can_spell(word)
  claim if sign.could_regain(word) { answer is some(missing) and missing.size <= 3 }

  prove every places: List<Int> {
    every after: Sign {
      every way: List<Int> {
        if sign.may_take_back(places)
            and after.has_taken_back(places, sign)
            and after.spells_at(way, word) {
          sign.hides_at(way, word, sign.letters.size) and sign.crossed_among(way).size <= 3
        }
      }
    }
  } by {
    pigeonhole(sign.crossed_among(way), place => place, places)
  }
}

// The best way to read a word either ends with the letter at `place`, or does without it.
proof fn one_more_letter(
  sign: Sign,
  word: [u8],
  place: Int,
  shorter: List<Int>?,
  without: List<Int>?,
) {
  require 0 < word.size <= Size.max_items(), 0 <= place < sign.letters.size
  require sign.is_fewest_missing(shorter, word[..word.size - 1], place)
  require sign.is_fewest_missing(without, word, place)
  claim if word[word.size - 1] == sign.letters.bytes[place] and shorter is some(start) {
    extended = if sign.is_crossed[place] { start + [place] } else { start }
    if without is some(rival) and rival.size <= extended.size {
      sign.is_fewest_missing(without, word, place + 1)
    } else {
      every answer: List<Int> {
        if answer == extended { sign.is_fewest_missing(answer, word, place + 1) }
      }
    }
  } else {
    sign.is_fewest_missing(without, word, place + 1)
  }

  start_of_word = word[..word.size - 1]

  // A way that ends with this letter is a way to read the start of the word, plus one place.
  prove every way: List<Int> {
    if sign.hides_at(way, word, place + 1) and not sign.hides_at(way, word, place) {
      word[word.size - 1] == sign.letters.bytes[place]
        and shorter is some(start)
        and start.size + Int(sign.is_crossed[place]) <= sign.crossed_among(way).size
    }
  } by {
    prove way == way[..way.size - 1] + [place]
  }

  // And each way to read the start of the word can be finished with this letter.
  prove every way: List<Int> {
    if sign.hides_at(way, start_of_word, place)
        and word[word.size - 1] == sign.letters.bytes[place] {
      any longer: List<Int> {
        sign.hides_at(longer, word, place + 1)
          and sign.crossed_among(longer)
            == sign.crossed_among(way) + if sign.is_crossed[place] { [place] } else { [] }
      }
    }
  } by {
    prove sign.hides_at(way + [place], word, place + 1)
  }
}
