import ./bot

// road_map.tests draws this seed's map. Its first cars have one seat each, and their routes are
// ALE MARL, ORE MALT ARLEN, and ORE SALE ARLEN.
fn first_round() -> Race {
  names: List<Text> = ["ann", "bob", "cat"]
  var race = Race(names, 1)
  for name in names {
    _ = race.play(name, :write("SMARLTORNESEA"))
    _ = race.play(name, :ready)
  }

  race
}

fn Race.at(self, name: Str) -> Hitchhiker { @hitchhikers.get(name) else panic("not racing") }

fn Race.winners(self) -> List<Text> { @view("").leaders().map(leader => copy leader.name) }

fn Race.face(self, name: Str) -> Text {
  sign = @at(name).sign
  List
    .filled_by(sign.letters.size, i => if sign.is_crossed[i] { '-' } else { sign.letters[i] })
    .utf8_lossy()
}

pub fn change_secret_stops(edit race: Race, edit rng: Rng) {
  for edit each in race.cars { car.change_secrets(edit each, race.map, edit rng) }
}

// Gives everyone but `reader` some other sign, which starts with `word` and may spell nothing else.
pub fn change_other_signs(edit race: Race, reader: Str, word: Str, edit rng: Rng) {
  for name, edit hitchhiker in race.hitchhikers {
    if name == reader { continue }
    var other =
      Sign((word + bot.random_letters(edit rng)).first_bytes(rng.between(max(word.size, 3), 14)))
    places = List.filled_by(other.letters.size, place => place)
    share = rng.float()
    other.cross_out_all_but(places.filter(place => place < word.size or rng.chance(share)))
    hitchhiker.sign = other
  }
}

test "a sign is a short string of letters that spells several towns" {
  var race = Race(["ann", "bob"], 1)
  expect race.play("ann", :write(each("SMARLTORNESEAXX", "SALE-ORE", "SALEORÉ"))) fails :bad_letters
  expect race.play("ann", :write(each("", "SALE"))) fails :too_few_towns
  expect race.play("ann", :show("ALE")) fails :sign_expected
  _ = race.play("ann", :write("SMARLTORNESEAX"))
  _ = race.play("ann", :write("SALORE"))
  expect race.play("ann", :ready) == [:got_ready("ann")]
  expect race.play("ann", :write("SALTORE")) fails :not_your_turn
  expect race.face("ann") == "SALORE" and race.face("bob") == "ALEMARLMARNE"
}

test "the spare sign is one that a player could have written" (seed: u64) {
  map = Race([], seed).map
  expect checked_sign(spare_sign(map).letters, map) == spare_sign(map)
}

test "a round: the first to ask gets the seat, and asking costs letters either way" {
  var race = first_round()
  expect race.play("bob", :show("MARL")) fails :not_your_turn
  expect race.play("eve", :show("MARL")) fails :not_racing
  expect race.play("ann", :show("PARIS")) fails :no_such_town
  expect race.play("ann", :show("ELMORE")) fails :cannot_spell
  expect race.play("ann", :write("SALORE")) fails :request_expected
  _ = race.play("ann", :show("MARL"))
  _ = race.play("bob", :show("ALE"))
  _ = race.play("cat", :pass)
  expect race.hitchhikers.map((_, each) => each.town.name) == ["MARL", "NOWHERE", "NOWHERE"]
  expect race.face("ann") == "-MARL--------" and race.face("bob") == "--A-L----E---"

  expect race.play("cat", :take_back([0])) fails :not_your_turn
  expect race.play("bob", :show("ALE")) fails :letters_back_expected
  _ = race.play("bob", :take_back([0, 1, 5]))
  expect race.play("bob", :take_back([3])) fails :not_your_turn
  expect race.play("ann", :pass) fails :letters_back_expected
  expect race.play("ann", :take_back([]))
    == [:sign_changed("ann"), :cars_pulled_up, :turn_came("bob")]
  expect race.face("bob") == "SMA-LT---E---" and race.face("cat") == "SMARLTORNESEA"
  expect race.awaited == ["bob", "cat", "ann"]
}

test "a player may choose which copy of a letter to keep" {
  var race = first_round()
  expect race.play("ann", :show_places(each([12, 4, 11], [2, 4, 5]))) fails :not_a_town
  _ = race.play("ann", :show_places([2, 4, 11]))
  expect race.face("ann") == "--A-L------E-" and race.requests[0].to.name == "ALE"
}

test "whoever leaves gives up their turn and their seat" {
  var race = first_round()
  _ = race.play("ann", :show("MARL"))
  expect race.leave("ann").is_empty()
  _ = race.play("bob", :show("ALE"))
  expect race.leave("cat").last() == :letters_due
  expect race.at("bob").town.name == "ALE"
  expect race.leave("bob") == [:finished] and race.winners().is_empty()
}

test "the first turn moves on by one player, whoever leaves" {
  var race = first_round()
  for _ in 0..3 { _ = race.play(race.awaited[0], :pass) }
  expect race.awaited == ["bob", "cat", "ann"]

  leaver = each("ann", "bob", "cat")
  _ = race.leave(leaver)
  while race.round == 2 { _ = race.play(race.awaited[0], :pass) }
  expect race.awaited.join(" ") == ["cat", "ann", "bob"].filter(name => name != leaver).join(" ")
}

test "the race ends after eight rounds, and a tie is shared" {
  var race = first_round()
  for _ in 0..8 * 3 { _ = race.play(race.awaited[0], :pass) }
  expect race.phase is :over and race.winners() == ["ann", "bob", "cat"]
}

test "a race ends just when someone reaches the coast, or the eighth round's cars leave" (
  seed: u64,
) {
  var race = Race(["ann", "bob", "cat"], seed), rng = random.stream(seed, 1), rounds_played = 0
  while race.phase is not :over {
    actor = copy race.awaited[0]
    move = bot.next_move(race.view(actor), edit rng)
    events = race.play(actor, move) catch :too_few_towns { continue }
    rounds_played += events.count(event => event is :cars_left(_, _, _))
    has_arrival = race.hitchhikers.any((_, each) => race.map.next_towns(each.town).is_empty())
    expect (race.phase is :over) == (has_arrival or rounds_played == 8)
  }
}

test "in a whole race, people move only in cars, and get three letters back per request" (
  seed: u64,
) {
  var race = Race(List.filled_by(6, i => "p{i}"), seed), rng = random.stream(seed, each(1, 2))
  var owed = Set<Text>()
  while race.phase is not :over {
    before = copy race
    actor = before.awaited[0]
    move = bot.next_move(before.view(actor), edit rng)
    if move is :show(_) { owed.add(actor) }
    _ = if rng.below(40) == 0 {
      race.leave("p{rng.below(6)}")
    } else {
      race.play(actor, move) catch :too_few_towns { continue }
    }

    var departures = List<Town>()
    for name, now in race.hitchhikers {
      regained = before.face(name).count("-") - race.face(name).count("-")
      if regained > 0 {
        expect regained <= 3 and owed.has(name)
        owed.swap_remove(name)
      }

      from = before.at(name).town
      if now.town == from { continue }
      departures.push(from)
      cars = before.cars.filter(car => car.at == from)
      expect race.face(name).replace("-", "") == now.town.name
      expect cars.any(car => car.ahead.has(now.town))
      expect departures.count(town => town == from) <= cars.sum(car => car.seats)
    }
  }

  expect race.round <= 8
}
