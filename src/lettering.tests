import ./road_map { RoadMap, possible_towns }

test weave {
  "MAR", "ALTON"    => "MARLTON"
  "MALTON", "ALTON" => "MALTON"
  "ELM", "TOR"      => "ELMTOR"
  "", "ORE"         => "ORE"
}

test "both names can be read in a weave" (seed: u64) {
  var rng = random.new(seed)
  towns = rng.sample(RoadMap(edit rng).towns, 2)
  expect Sign(weave(towns[0].name, towns[1].name)).spelled_towns(towns) == towns
}

test "an easy sign spells three to six towns" (seed: u64) {
  var rng = random.new(seed)
  map = RoadMap(edit rng)
  letters = easy_letters(map.start(), map.towns, edit rng)
  expect letters.size <= 14 and 3 <= Sign(letters).spelled_towns(map.towns).size <= 6
}

// Each way to deal `count` names to a row, from left to right.
fn deals(row: Int, count: Int) -> List<List<Town>> {
  if count == 0 { return [[]] }
  deals(row, count - 1).flat_map(
    dealt => possible_towns(row).filter(town => not dealt.has(town)).map(town => dealt + [town])
  )
}

// There are too many maps to try. So this tries each way to deal the first two rows, and counts
// every name that the other rows could be dealt.
test "every map has an easy sign" {
  first_row = deals(1, 2)[each(0..8 * 7)]
  far = [0, 3, 4, 5, 6].flat_map(row => possible_towns(row))
  for second_row in deals(2, 3) {
    near = first_row + second_row
    towns = near + far
    expect trios_below(5)
      .any(((a, b, c)) => is_easy(weave(weave(near[a].name, near[b].name), near[c].name), towns))
  }
}
