// Puts one person's view of a race into words.
import ./advice { Hint, Spelled }
import ./car { Car, Request }
import ./race { Event, last_round, min_towns, spare_sign }
import ./road_map { Town }
import ./sign { Sign }
import ./view { Position, View }

// A sign that everyone is shown at the finish.
pub data OpenSign { owner: Text, letters: Text }

// What someone is told of an event, given their view of the race as the event left it.
pub fn describe(event: Event, view: View, open_signs: [OpenSign] = []) -> Text? {
  claim if event is :sign_changed(name) and name != view.reader { result is none }

  text = try wording(event, view, open_signs)
  if event.time_allowed() is some(time) { "{text}  ({time.seconds()} seconds)" } else { text }
}

fn wording(event: Event, view: View, open_signs: [OpenSign]) -> Text? {
  match event {
    :began => "\n== Write your signs ==\n{map_view(view)}\n{writing_prompt(view)}"
    :sign_changed(name) => {
      if name != view.reader { return none }
      prompt = if view.phase is :writing { "\nWrite it again, or type: ready" } else { "" }
      (try sign_view(view)) + prompt
    }
    :got_ready(name) => "{name} is ready."
    :cars_pulled_up => "\n== Round {view.round} of {last_round} ==\n{cars_view(view)}"
    :turn_came(name) => {
      if name != view.reader { return "It's {name}'s turn." }
      "{try sign_view(view)}\nYour turn. Type: show TOWN, or: pass"
    }
    :asked(request) => "{request.rider} holds up {request.to.name}."
    :passed(name) => "{name} passes."
    :timed_out(name) => "{name} ran out of time."
    :cars_left(cars, requests, rides) => "\n{departures(cars, requests, rides)}"
    :letters_due => {
      scene = "{map_view(view)}\n{standings(view)}"
      if not view.may_act { return "{scene}\nThe others are taking letters back." }
      "{scene}\n{try sign_view(view)}\n"
        + "Take back up to {sign.max_letters_back} letters. Type: back NUMBERS, or: keep"
    }
    :finished => {
      signs = open_signs.map(open => open_sign_line(open, view.map.towns)).join("")
      "\n== Finish ==\n{results(view)}\n{signs}To race again, type: start"
    }
  }
}

fn open_sign_line(open: OpenSign, towns: [Town]) -> Text {
  "{open.owner}'s sign was {open.letters}: {town_list(Sign(open.letters).spelled_towns(towns))}\n"
}

fn writing_prompt(view: View) -> Text {
  "Hide at least {min_towns} towns in up to {sign.max_letters} letters, "
    + "to be read by skipping letters.\n"
    + "Until you do, your sign is {spare_sign(view.map).letters}. You can do better.\n"
    + "Type: write LETTERS, then: ready"
}

pub fn map_view(view: View) -> Text { view.map.picture(view.own?.town) }

// Returns none for someone who is only watching.
pub fn sign_view(view: View) -> Text? {
  hitchhiker = try view.own
  Spelled { ahead, elsewhere } = advice.spelled(hitchhiker.sign, hitchhiker.town, view.map.towns)
  var text = "You're in {hitchhiker.town.name}, and your sign is:\n{sign_picture(hitchhiker.sign)}"
  text.add("\nSpells, down the road: {town_list(ahead)}")
  if not elsewhere.is_empty() { text.add("\nSpells, off your way: {town_list(elsewhere)}") }
  if view.phase is :taking_back and view.may_act {
    text.add(hint_list(advice.hints(hitchhiker.sign, hitchhiker.town, view.map.towns)))
  }

  text
}

fn hint_list(hints: [Hint]) -> Text {
  var text = ""
  for Hint { town, places } in hints {
    text.add("\n  {town.name.pad_end(8)} back {places.map(place => "{place + 1}").join(" ")}")
  }

  if text.is_empty() { text } else { "\nWith a few letters back, it would also spell:{text}" }
}

// Numbers the letters, and puts the crossed-out ones in lower case and parentheses.
fn sign_picture(sign: Sign) -> Text {
  var letters = "", numbers = ""
  for place, is_crossed in sign.is_crossed {
    letter = sign.letters[place..place + 1]
    letters.add(if is_crossed { " ({letter.lower_ascii()})" } else { "  {letter} " })
    numbers.add("{place + 1} ".pad_start(4))
  }

  "{letters.trim_end()}\n{numbers.trim_end()}"
}

fn town_list(towns: [Town]) -> Text {
  if towns.is_empty() { "nothing" } else { towns.map(town => town.name).join(" ") }
}

pub fn cars_view(view: View) -> Text {
  if view.cars.is_empty() { return "No cars are waiting." }
  var lines = List<Text>()
  for cars in view.cars.chunks_by(car => car.at) {
    town = cars[0].at
    waiting =
      view.positions.filter(position => position.town == town).map(position => position.name)
    whom = if waiting.is_empty() { "where nobody is waiting" } else { "for {waiting.join(", ")}" }
    lines.push("Pulling up in {town.name}, {whom}:")
    for car in cars {
      route = car.route.map(stop => stop?.name else "?").join(" > ")
      lines.push(
        "  {car.description.pad_end(20)} {car.seats.with_noun("seat", "seats").pad_end(8)} {route}"
      )
    }
  }

  lines.join("\n")
}

// Once the cars have left, their whole routes are told.
fn departures(cars: [Car], requests: [Request], rides: [Int?]) -> Text {
  var lines: List<Text> = ["The cars drive off:"]
  for car in cars {
    route = ([car.at] + car.ahead).map(stop => stop.name).join(" > ")
    lines.push("  {car.description.pad_end(20)} {route}")
  }

  for index, request in requests {
    town = request.to.name
    outcome = match rides[index] {
      some(taken) => "rides the {cars[taken].description} to {town}"
      none if cars.any(car => car.accepts(request)) => "is left behind: every car to {town} is full"
      none => "is left behind: no car here goes to {town}"
    }

    lines.push("{request.rider} {outcome}.")
  }

  lines.join("\n")
}

pub fn standings(view: View) -> Text {
  var lines: List<Text> = ["Nearest the coast:"]
  for Position { name, town } in view.positions.sorted_by(position => position.town.miles) {
    distance = if town.is_on_coast() { "at the sea" } else { "{town.miles} miles to go" }
    lines.push("  {name.pad_end(12)} {town.name.pad_end(8)} {distance}")
  }

  lines.join("\n")
}

fn results(view: View) -> Text {
  match view.leaders().map(leader => leader.name) {
    [] => "Every hitchhiker has gone home."
    [winner] => "{standings(view)}\n{winner} wins!"
    winners => "{standings(view)}\n{winners.join(" and ")} share the win!"
  }
}
