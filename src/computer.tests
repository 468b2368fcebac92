import ./bot
import ./race { Race }
import ./road_map { RoadMap }
import ./sign { Sign }

fn is_within(roads: Int, from: Town, to: Town, map: RoadMap) -> Bool {
  roads > 0 and map.next_towns(from).any(next => next == to or is_within(roads - 1, next, to, map))
}

// Tries every choice of up to three crossed-out letters.
fn could_spell_one(sign: Sign, towns: [Town]) -> Bool {
  var choices: List<List<Int>> = [[]]
  for place in bot.crossed_places(sign) {
    choices += choices.filter(choice => choice.size < 3).map(choice => choice + [place])
  }

  choices.any(choice => {
    var after = copy sign
    after.take_back(choice) catch _ { panic("any three letters can be taken back") }
    not after.spelled_towns(towns).is_empty()
  })
}

// Makes the moves of the computer whose turn it is, none of which may be refused, and checks them.
fn play_and_check(edit race: Race, name: Str, level: Level) {
  before = copy race
  Hitchhiker { town: here, sign } = before.view(name).own else panic("nobody leaves")
  near = race.map.towns.filter(town => is_within(3, here, town, race.map))
  events = moves(level, before.view(name)).flat_map(move => race.play(name, move))
  after = race.view(name).own?.sign else panic("nobody leaves")
  match before.phase {
    :writing | :over => {
      expect events[..2] == [:sign_changed(name), :got_ready(name)]
      if level is :easy { expect 3 <= after.spelled_towns(race.map.towns).size <= 6 }
    }
    :asking => if sign.spelled_towns(near).is_empty() {
      expect events[0] == :passed(name)
    } else {
      expect events[0] is :asked(request) and near.has(request.to)
    }
    :taking_back => expect after.spelled_towns(near).is_empty() == not could_spell_one(sign, near)
  }
}

test "a computer shows a town within three roads, and takes letters back to spell one" (seed: u64) {
  var race = Race(List.filled_by(6, i => "{i}"), seed), rng = random.stream(seed, 1)
  levels = List.filled_by(6, _ => Level.all[rng.below(Level.all.size)])
  while copy race.awaited.first() is some(name) {
    play_and_check(edit race, name, levels[name[0] - '0'])
  }
}

test "computers of one level don't all write the same sign" {
  level = each(Level.all)
  race = Race(List.filled_by(5, i => "{level.name}-{i + 1}"), 7)
  expect Set.of(race.awaited.map(name => write(level, race.view(name)))).size > 1
}

// Plays a race against an easy computer and a person who only passes, and returns the sharp one's
// town, and whether it won outright.
fn sharp_result(seed: Int) -> (Town, Bool) {
  var race = Race(["ann", "easy-1", "sharp-2"], u64(seed), Size(seed % 3))
  while copy race.awaited.first() is some(name) {
    planned: List<Move> = match Level.from_name(name.cut('-').0) {
      some(level) => moves(level, race.view(name))
      none => [if race.phase is :writing { :ready } else { :pass }]
    }

    for move in planned { _ = race.play(name, move) }
  }

  view = race.view("sharp-2")
  (view.own?.town else panic("nobody leaves"), view.leaders().map(each => each.name) == ["sharp-2"])
}

test "a sharp computer wins 70% of races outright, and reaches the coast in 20%" {
  results = List.filled_by(200, seed => sharp_result(seed))
  expect results.count(((_, has_won)) => has_won) >= 140
  expect results.count(((town, _)) => town.is_on_coast()) >= 40
}
