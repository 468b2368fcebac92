test "no name can be dealt twice" {
  names = rows.flat_map(row => row.names.words().list())
  expect Set.of(names).size == names.size
}

test "every town can be reached, and every road leads nearer to the coast" (seed: u64) {
  var rng = random.new(seed)
  map = RoadMap(edit rng)
  expect map.towns.size == 20
  for town in map.towns {
    onward = map.next_towns(town)
    expect onward.is_empty() == town.is_on_coast()
    expect onward.all(next => next.miles < town.miles)
    expect town == map.start() or map.towns.any(other => map.next_towns(other).has(town))
    for other in map.towns {
      expect town.leads_to(other) == onward.any(next => next == other or next.leads_to(other))
    }
  }
}

test "the picture has every town and road" {
  var rng = random.new(1)
  map = RoadMap(edit rng)
  expect map.picture(map.towns[4]).lines() == [
    `                           NOWHERE 120`,
    `                            /       \`,
    `                     ALE 103         ORE 95`,
    `                    /       \       /       \`,
    `             MARL 81        [SALE 86]        MALT 86`,
    `            /       \       /       \       /       \`,
    `    MARNE 55        STORE 60        ARLEN 54        ALTON 54`,
    `            \       /       \       /       \       /`,
    `            TORNE 38        SALON 39        MORSE 36`,
    `            /       \       /       \       /       \`,
    `    ELMORE 14       MORTEN 25       MARLEN 19       SALTON 19`,
    `            \       /       \       /       \       /`,
    `            MORNSEA 0       TARNSEA 0       SELMORE 0`,
    `~~~~~~~~~~~~~~~~~~~~~~~~~~~ the coast ~~~~~~~~~~~~~~~~~~~~~~~~~~`,
  ]
}

// A town for each name that can be dealt in `row`.
pub fn possible_towns(row: Int) -> List<Town> {
  rows[row].names.words().map(name => Town { name, row, column: 0, miles: row_miles(row) })
}
