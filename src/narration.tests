import random
import ./bot
import ./command
import ./race { Hitchhiker, Race }
import ./road_map { RoadMap }

// These helpers read a printed sign as a player would, and work out the rest by brute force.

fn is_hidden_in(word: Str, letters: Str) -> Bool {
  if word.is_empty() { return true }
  if letters.is_empty() { return false }
  (word[0] == letters[0] and is_hidden_in(word[1..], letters[1..]))
    or is_hidden_in(word, letters[1..])
}

fn is_down_the_road(map: RoadMap, from: Town, to: Town) -> Bool {
  map.next_towns(from).any(next => next == to or is_down_the_road(map, next, to))
}

// The sign as it would be printed with the letters at `places` back. Capitals aren't crossed out.
fn with_letters_back(face: Str, places: [Int]) -> Text {
  var letters = copy face.bytes
  for place in places { letters[place] = face.upper_ascii()[place] }
  letters.utf8_lossy()
}

// Tries every choice of up to three crossed-out letters.
fn fewest_back(word: Str, face: Str) -> Int? {
  if not is_hidden_in(word, face.upper_ascii()) { return none }
  var choices: List<List<Int>> = [[]]
  for place, letter in face.bytes {
    if letter is 'a'..='z' {
      choices += choices.filter(choice => choice.size < 3).map(choice => choice + [place])
    }
  }

  choices
    .filter(choice => is_hidden_in(word, with_letters_back(face, choice)))
    .map(choice => choice.size)
    .min()
}

// Checks the picture of the sign, and returns its letters with the crossed-out ones in lower case.
fn read_picture(letters: Str, numbers: Str, sign: Sign) -> Text {
  face = letters.words().map(cell => cell.trim_chars(ascii_set("()"))).join("")
  expect face.upper_ascii() == sign.letters
  for place, is_crossed in sign.is_crossed {
    expect (face[place] is 'a'..='z') == is_crossed and letters[4 * place + 2] == face[place]
    expect numbers[4 * place..4 * place + 3].trim() == "{place + 1}"
  }

  face
}

fn expect_true_account(text: Str, hitchhiker: Hitchhiker, map: RoadMap, has_hints: Bool) {
  lines = text.lines()
  top = lines.find("You're in {hitchhiker.town.name}, and your sign is:") else panic("wrong town")
  face = read_picture(lines[top + 1], lines[top + 2], hitchhiker.sign)

  var ahead = "", elsewhere = "", gains = List<(Text, Int)>()
  for town in map.towns {
    is_ahead = is_down_the_road(map, hitchhiker.town, town)
    if is_hidden_in(town.name, face) {
      if is_ahead { ahead.add(" {town.name}") } else { elsewhere.add(" {town.name}") }
    } else if has_hints and is_ahead and fewest_back(town.name, face) is some(count) {
      gains.push((town.name, count))
    }
  }

  var lists: List<Text> = ["Spells, down the road:{if ahead == "" { " nothing" } else { ahead }}"]
  if elsewhere != "" { lists.push("Spells, off your way:{elsewhere}") }
  expect lines.filter(line => line.starts_with("Spells")).join("\n") == lists.join("\n")

  var hinted = List<(Text, Int)>()
  for line in lines.filter(line => line.words().get(1) == "back" and line.starts_with("  ")) {
    (town, typed) = line.trim().cut(' ')
    :in_room(:play(:take_back(places))) =
      command.parse(typed else "") else panic("it's not a command")
    var sign = copy hitchhiker.sign
    expect sign.take_back(places) succeeds
    expect is_hidden_in(town, with_letters_back(face, places))
    hinted.push((town, places.size))
  }

  expect hinted == gains
  expect text.contains("With a few letters back") == not gains.is_empty()
}

test "the printed towns and hints are right for any sign, in any town" (seed: u64) {
  race = Race(["ann"], seed)
  var rng = random.stream(seed, 1)
  for town in race.map.towns {
    // Three names run together have repeated letters, and may spell NOWHERE or a town on the coast.
    names = rng.sample(race.map.towns, 3).map(each => each.name).join("")
    var sign =
      Sign(if rng.chance(0.5) { bot.random_letters(edit rng) } else { names.first_bytes(14) })
    places = List.filled_by(sign.letters.size, place => place)
    sign.cross_out_all_but(rng.sample(places, Size(rng.between(0, places.size))))

    hitchhiker = Hitchhiker { town, sign }
    view = View { ..race.view("ann"), own: hitchhiker, phase: :taking_back }
    expect_true_account(try sign_view(view), hitchhiker, race.map, has_hints: true)
  }
}

// Plays a race, checks every sign that anyone is shown, and returns where the winner ends up.
fn check_signs_in_a_race(seed: u64) -> Town {
  names: List<Text> = ["ann", "bob", "cat"]
  var race = Race(names, seed), rng = random.stream(seed, 1)
  while race.phase is not :over {
    actor = copy race.awaited[0]
    move = bot.next_move(race.view(actor), edit rng)
    events = race.play(actor, move) catch :too_few_towns { continue }
    for name in names {
      view = race.view(name)
      has_hints = race.phase is :taking_back and race.awaited.has(name)
      own = view.own else panic("nobody leaves")
      look = sign_view(view) else panic("every hitchhiker has a sign")
      texts = events.filter_map(event => describe(event, view)) + [look]
      for text in texts.filter(text => text.contains("your sign is:")) {
        expect_true_account(text, own, race.map, has_hints)
      }
    }
  }

  race.view("ann").leaders()[0].town
}

test "the printed towns and hints are right all through a race" (seed: u64) {
  _ = check_signs_in_a_race(seed)
}

test "those races get as far as the coast" {
  expect List
    .filled_by(20, seed => check_signs_in_a_race(u64(seed)))
    .any(town => town.is_on_coast())
}

// Checks the report of a round against the cars, and against where each rider is afterward.
fn expect_true_report(report: Str, cars: [Car], requests: [Request], after: View) {
  lines = report.trim().lines()
  expect lines.size == 1 + cars.size + requests.size
  for index, car in cars {
    route = (lines[1 + index].trim().strip_prefix(car.description) else panic("wrong car")).trim()
    expect route.split_text(" > ").map(stop => copy stop)
      == [car.at.name] + car.ahead.map(stop => stop.name)
  }

  for index, Request { rider, from, to } in requests {
    line = lines[1 + cars.size + index]
    suitable = cars.filter(car => car.at == from and car.ahead.has(to))
    if from != to and after.positions.any(each => each.name == rider and each.town == to) {
      expect suitable.any(car => line == "{rider} rides the {car.description} to {to.name}.")
    } else if suitable.is_empty() {
      expect line == "{rider} is left behind: no car here goes to {to.name}."
    } else {
      expect line == "{rider} is left behind: every car to {to.name} is full."
    }
  }
}

test "each round's report has the true routes, and what became of each rider" (seed: u64) {
  var race = Race(List.filled_by(6, i => "p{i}"), seed), rng = random.stream(seed, 1)
  while race.phase is not :over {
    actor = copy race.awaited[0]
    move = bot.next_move(race.view(actor), edit rng)
    events = race.play(actor, move) catch :too_few_towns { continue }
    for event in events {
      :cars_left(cars, requests, _) = event else continue
      view = race.view("watcher")
      expect_true_report(describe(event, view) else panic("everyone is told"), cars, requests, view)
    }
  }
}

test "an open sign is shown with every town that it spells, in the map's order" (seed: u64) {
  race = Race(["ann"], seed)
  var rng = random.stream(seed, 1)
  signs =
    List.filled_by(2, i => OpenSign { owner: "easy-{i}", letters: bot.random_letters(edit rng) })
  finish = describe(:finished, race.view("ann"), signs) else panic("everyone is told")
  for index, OpenSign { owner, letters } in signs {
    hidden = race.map.towns.map(town => town.name).filter(name => is_hidden_in(name, letters))
    list = if hidden.is_empty() { "nothing" } else { hidden.join(" ") }
    expect finish.lines().last_items(3)[index] == "{owner}'s sign was {letters}: {list}"
  }
}
