fn Sign.names(self) -> List<Text> {
  towns = ["MALTON", "ALTON", "MALT", "TON", "NOT", "MALL"].map(name => Town {
    name,
    row: 1,
    column: 0,
    miles: 100,
  })

  @spelled_towns(towns).map(town => town.name)
}

expect Sign("MARLSTONE").names() == ["MALTON", "ALTON", "MALT", "TON"]
expect Sign("").names().is_empty()
expect Sign("TOTON").find("TON") == [0, 1, 4]
expect Sign("TOTON").reads([2, 3, 4], "TON")
expect not Sign("TOTON").reads(each([2, 1, 4], [-1, 1, 4], [0, 1, 5], [0, 1, 3]), "TON")

test "showing a near town costs a far one, until its letters come back" {
  var sign = Sign("MARLSTONE")
  sign.cross_out_all_but([5, 6, 7])
  expect sign.names() == ["TON"]
  sign.take_back([3, 1])
  expect sign.names() == ["ALTON", "TON"]
  sign.take_back([0, 2, 4])
  expect sign.names() == ["MALTON", "ALTON", "MALT", "TON"]
}

test "only a few crossed-out letters come back" {
  var sign = Sign("MARLSTONE")
  sign.cross_out_all_but([5, 6, 7])
  expect sign.take_back([0, 1, 2, 3]) fails :too_many_letters_back
  expect sign.take_back(each([0, 0], [0, 5], [0, 9], [0, -1])) fails :not_crossed_out
}

fn places_in(mask: Int) -> List<Int> { List.filled_by(7, i => i).filter(i => (mask >> i) % 2 == 1) }

test "the missing places are enough, and no fewer would do" {
  word = each("TON", "TOO", "NOON", "NOT", "TIN")
  for kept in 0..128 {
    var sign = Sign("TOTNOON")
    sign.cross_out_all_but(places_in(kept))
    enough = List.filled_by(128, places_in).filter(back => {
      var restored = Sign(sign.letters)
      restored.cross_out_all_but(places_in(kept) + back)
      restored.find(word) is not none
    })

    missing = sign.missing_places(word)
    expect missing?.size == enough.map(back => back.size).min()
    if missing is some(places) { expect enough.has(places) }
  }
}
