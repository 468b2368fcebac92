// The rules of one race. Everyone writes a sign. Then in each round cars pull up, the hitchhikers
// ask for rides in turn, the cars leave, and those who asked take a few letters back.
part race_rules, race_secrets

import random { Rng }
import ./car { Car, Request }
import ./matching { Rides }
import ./refusal { Refusal }
import ./road_map { RoadMap, Town }
import ./sign { Sign }
import ./view { Position, View }

pub const last_round = 8
pub const min_towns = 3

pub type Phase = writing | asking | taking_back | over

pub type Move =
  | write(letters: Text)
  | ready
  | show(town_name: Text)
  | show_places(List<Int>)
  | take_back(List<Int>)
  | pass

pub type Event =
  | began
  | sign_changed(name: Text)
  | got_ready(name: Text)
  | cars_pulled_up
  | turn_came(name: Text)
  | asked(Request)
  | passed(name: Text)
  | timed_out(name: Text)
  | cars_left(cars: List<Car>, requests: List<Request>, rides: Rides)
  | letters_due
  | finished

// How long players have to act, if the event calls on them to.
pub fn Event.time_allowed(self) -> Duration? {
  match self {
    :began => 5m
    :turn_came(_) => 1m
    :letters_due => 90s
    :sign_changed(_) | :got_ready(_) | :asked(_) | :passed(_) | :timed_out(_) => none
    :cars_pulled_up | :cars_left(_, _, _) | :finished => none
  }
}

pub data Hitchhiker { town: Town, sign: Sign }

fn Hitchhiker.ask(edit self, name: Str, town: Town, places: [Int]) -> Request {
  // Nobody asks for a town that their sign doesn't spell.
  proved require @sign.spells_at(places, town.name.bytes)

  @sign.cross_out_all_but(places)
  Request { rider: name, from: @town, to: town }
}

// The signs and the cars are private, so that other modules can learn of them only through `view`.
pub type Race {
  rng: Rng,
  pub readonly map: RoadMap,
  hitchhikers: Map<Text, Hitchhiker>,
  pub readonly phase: Phase = :writing,
  pub readonly awaited: List<Text>,  // who has yet to act in this phase, in order of turn
  next_turns: List<Text>,            // the order of turns in the next round
  pub readonly round: Int = 0,
  cars: List<Car> = [],
  requests: List<Request> = [],
}
  claim every request in @requests { @hitchhikers.get(request.rider)?.town == request.from }
  claim every name in @awaited { @hitchhikers.has(name) }
  claim every name: Text { @next_turns.has(name) == @hitchhikers.has(name) }
  // Requests wait only while the cars do, and nobody has more than one in a round.
  claim every index, request in @requests {
    @phase is :asking
      and not @awaited.has(request.rider)
      and every earlier in 0..index { @requests[earlier].rider != request.rider }
  }
  // Nobody is ever set back, and once the writing is over nobody's letters change.
  claim every method {
    (old @phase is :writing or @phase is not :writing) and every name, now in @hitchhikers {
      (old @hitchhikers).get(name) is some(before)
        and now.town.miles <= before.town.miles
        and (old @phase is :writing or now.sign.letters == before.sign.letters)
    }
  }
  // Nobody gets letters back unless they're owed some. They get three at most, and are owed no
  // more.
  claim every pub method {
    every name, now in @hitchhikers {
      if (old @hitchhikers).get(name) is some(before)
          and old @phase is not :writing
          and has_regained_a_letter(before.sign, now.sign) {
        (old self).owes_letters_to(name)
          and not @owes_letters_to(name)
          and now.sign.crossed_count() >= before.sign.crossed_count() - 3
      }
    }
  }
  // Only a move can leave someone owed letters.
  claim every pub method except [play] {
    every name: Text {
      not @owes_letters_to(name) or (old self).owes_letters_to(name)
    }
  }
  // Nobody gets anywhere unless a car beside them was going there.
  claim every method {
    every name, now in @hitchhikers {
      if (old @hitchhikers).get(name) is some(before) and before.town != now.town {
        any car in old @cars { car.at == before.town and car.ahead.has(now.town) }
      }
    }
  }
  // Nobody is dropped from the race.
  claim every pub method except [leave] {
    every name, _ in old @hitchhikers { @hitchhikers.has(name) }
  }

// The turns follow the order of `names`, going around from the one at `first`.
pub fn Race.new(names: [Text], seed: u64, first: Size = 0) -> Race {
  require first <= names.size

  claim every name: Text { not result.owes_letters_to(name) }

  var rng = random.new(seed)
  map = RoadMap(edit rng)
  hitchhiker = Hitchhiker { town: map.start(), sign: spare_sign(map) }
  Race {
    rng,
    hitchhikers: Map.of(names, name => (name, hitchhiker)),
    map,
    awaited: copy names,
    next_turns: names[first..] + names[..first],
  }
}

// The sign of anyone who doesn't write their own. It lists the first towns down one road.
pub fn spare_sign(map: RoadMap) -> Sign {
  var letters = "", town = map.start()
  for _ in 0..min_towns {
    town = map.next_towns(town)[0]
    letters.add(town.name)
  }

  Sign(letters)
}

fn checked_sign(letters: Str, map: RoadMap) -> Sign fails Refusal {
  if letters.size > sign.max_letters { fail Refusal.bad_letters }
  if not letters.bytes.all(byte => byte is 'A'..='Z') { fail Refusal.bad_letters }
  written = Sign(letters)
  if written.spelled_towns(map.towns).size < min_towns { fail Refusal.too_few_towns }
  written
}

fn Race.may_act(self, name: Str) -> Bool {
  if @phase is :asking { @awaited.first() == name } else { @awaited.has(name) }
}

// Returns what the move announces, and the sign that it leaves the player with. It's given only
// their view, so that a refusal can't give a secret away.
fn judge(move: Move, view: View) -> (Event, Sign) fails Refusal {
  name = view.reader
  var hitchhiker = copy view.own else fail Refusal.not_racing
  if not view.may_act { fail Refusal.not_your_turn }
  event: Event = match (view.phase, move) {
    (:writing, :write(letters)) => {
      hitchhiker.sign = checked_sign(letters, view.map)
      :sign_changed(name)
    }
    (:writing, :ready) => :got_ready(name)
    (:writing, _) => fail Refusal.sign_expected
    (:asking, :show(town_name)) => {
      town = view.map.town_named(town_name) else fail Refusal.no_such_town
      places = hitchhiker.sign.find(town.name) else fail Refusal.cannot_spell
      :asked(hitchhiker.ask(name, town, places))
    }
    (:asking, :show_places(places)) => {
      town = view.map.towns.first_where(town => hitchhiker.sign.reads(places, town.name))
        else fail Refusal.not_a_town
      :asked(hitchhiker.ask(name, town, places))
    }
    (:asking, :pass) => :passed(name)
    (:asking, _) => fail Refusal.request_expected
    (:taking_back, :take_back(places)) => {
      hitchhiker.sign.take_back(places)
      :sign_changed(name)
    }
    (:taking_back, _) => fail Refusal.letters_back_expected
    (:over, _) => fail Refusal.not_racing
  }

  (event, hitchhiker.sign)
}

pub fn Race.play(edit self, name: Str, move: Move) -> List<Event> fails Refusal {
  claim if fails { identical(self, old self) } else { (old self).has_turn(name) }

  // A move that comes too late for its phase is refused, and can't be taken for something else.
  claim if succeeds { old @phase == phase_for(move) }

  // Whatever a player does about their letters, it makes the same event, which only they hear of.
  claim if succeeds and old @phase is :taking_back { result.first() == :sign_changed(name) }

  // A move changes only the player's own sign, and only as they asked.
  claim @keeps_signs(old self, name)
  claim if succeeds {
    (old @hitchhikers).get(name) is some(before)
      and @hitchhikers.get(name) is some(now)
      and changes_sign(move, before.sign, now.sign)
  }

  // Showing a town earns letters back, and the player's next move uses that up.
  claim if succeeds and @phase is not :over {
    @owes_letters_to(name) == (move is :show(_) | :show_places(_)) and every other: Text {
      other == name or @owes_letters_to(other) == (old self).owes_letters_to(other)
    }
  }

  // A request joins the end of the queue, and only the cars move anyone.
  claim if succeeds {
    yet_to_ask = (old @awaited).filter(each => each != name)
    if move is :show(_) | :show_places(_) {
      result.first() is some(:asked(request))
        and (old self).is_request_of(request, name, move)
        and @has_moved_as_told(result, old self, old @requests + [request], yet_to_ask)
    } else {
      @has_moved_as_told(result, old self, old @requests, yet_to_ask)
    }
  }

  // A fair request, for a ride or for letters, is never refused.
  claim if (old self).has_turn(name) and (old @hitchhikers).get(name) is some(player) {
    match (old @phase, move) {
      (:asking, :show(town_name)) => succeeds == any town in @map.towns {
        town.name == town_name and player.sign.can_spell(town.name.bytes)
      }
      (:asking, :show_places(places)) => succeeds
        == any town in @map.towns { player.sign.spells_at(places, town.name.bytes) }
      (:taking_back, :take_back(places)) => succeeds == player.sign.may_take_back(places)
      else => true
    }
  }

  // What the player can see decides whether they're refused, why, and what's announced.
  claim if judge(move, (old self).view(name)) fails refusal { fails refusal }
  claim if judge(move, (old self).view(name)) returns (event, _) {
    succeeds and result.first() == event
  }

  (event, sign) = judge(move, @view(name))
  edit hitchhiker = @hitchhikers.get(name) else panic("only a hitchhiker's move is accepted")
  hitchhiker.sign = sign
  if move is :write(_) { return [event] }  // They may write it again until they're ready.
  if event is :asked(request) { @requests.push(request) }
  @awaited.retain(each => each != name)
  [event] + @move_on()
}

// Goes on without those who should have acted by now. They keep their signs as they are.
pub fn Race.time_out(edit self) -> List<Event> {
  claim @keeps_signs(old self, none)
  claim every name: Text {
    @owes_letters_to(name)
      == (@phase is not :over
        and not (old self).has_turn(name)
        and (old self).owes_letters_to(name))
  }

  claim @has_moved_as_told(
    result,
    old self,
    old @requests,
    (old @awaited).filter(name => not (old self).has_turn(name)),
  )

  late = @awaited.filter(name => @may_act(name))
  @awaited.retain(name => not late.has(name))
  late.map(name => Event.timed_out(name)) + @move_on()
}

pub fn Race.leave(edit self, name: Str) -> List<Event> {
  claim every other, _ in old @hitchhikers { @hitchhikers.has(other) == (other != name) }
  claim @keeps_signs(old self, none)
  claim every other: Text {
    @owes_letters_to(other)
      == (@phase is not :over and other != name and (old self).owes_letters_to(other))
  }

  claim @has_moved_as_told(
    result,
    old self,
    (old @requests).filter(request => request.rider != name),
    (old @awaited).filter(each => each != name),
  )

  could_act = @may_act(name)
  @awaited.retain(each => each != name)
  @next_turns.retain(each => each != name)
  @requests.retain(request => request.rider != name)
  @hitchhikers.retain((each, _) => each != name)
  if @hitchhikers.is_empty() { return @finish() }
  if could_act { @move_on() } else { [] }
}

// Goes on to whatever is next, now that someone who could act is no longer awaited.
fn Race.move_on(edit self) -> List<Event> {
  claim @keeps_signs(old self, none) and identical(@map, old @map)
  claim @has_moved_as_told(result, old self, old @requests, old @awaited)
  claim every name, _ in old @hitchhikers { @hitchhikers.has(name) }
  claim every name: Text {
    @owes_letters_to(name) == (@phase is not :over and (old self).owes_letters_to(name))
  }

  match (@phase, @awaited.first()) {
    (:asking, some(next)) => [:turn_came(next)]
    (:asking, none) => @end_round()
    (:writing | :taking_back, none) => @begin_round()
    (:writing | :taking_back, some(_)) | (:over, _) => []
  }
}

fn Race.begin_round(edit self) -> List<Event> {
  proved require @requests.is_empty()

  // Everyone in the race gets a turn.
  claim every name, _ in @hitchhikers { @awaited.has(name) }

  @round += 1
  @phase = :asking
  for town in @map.towns {
    if @hitchhikers.any((_, hitchhiker) => hitchhiker.town == town) {
      @cars.append(car.pull_up(@map, town, edit @rng))
    }
  }

  // Whoever asks first has the first right to a seat, so that turn goes around.
  @awaited = @next_turns
  @next_turns = @awaited[1..] + @awaited[..1]
  [:cars_pulled_up, :turn_came(@awaited[0])]
}

fn Race.end_round(edit self) -> List<Event> {
  askers = @requests.map(request => request.rider)
  departure = @drive_off()
  has_arrival = @hitchhikers.any((_, hitchhiker) => hitchhiker.town.is_on_coast())
  if has_arrival or @round == last_round { return [departure] + @finish() }
  if askers.is_empty() { return [departure] + @begin_round() }
  @phase = :taking_back
  @awaited = askers
  [departure, :letters_due]
}

fn Race.drive_off(edit self) -> Event {
  claim result is :cars_left(cars, requests, rides)
    and cars == old @cars
    and requests == old @requests
    and matching.is_fair(rides, requests, cars)
    and @has_carried(requests, rides, old self)

  rides = matching.match_riders(@requests, @cars)
  for index, request in @requests {
    edit rider = @hitchhikers.get(request.rider) else panic("a request leaves with its rider")
    if rides[index] is not none { rider.town = request.to }
  }

  :cars_left(replace(edit @cars, []), replace(edit @requests, []), rides)
}

fn Race.finish(edit self) -> List<Event> {
  proved require @requests.is_empty()

  @phase = :over
  @awaited.clear()
  [:finished]
}

pub fn Race.view(self, reader: Str) -> View {
  claim result.own == @hitchhikers.get(reader)
  claim result.positions.size == @hitchhikers.size
    and every index, entry in @hitchhikers.entry_list() {
      result.positions[index].name == entry.key and result.positions[index].town == entry.value.town
    }

  View {
    reader,
    own: @hitchhikers.get(reader),
    may_act: @may_act(reader),
    map: @map,
    phase: @phase,
    round: @round,
    awaited: @awaited,
    positions: @hitchhikers.map((name, hitchhiker) => Position { name, town: hitchhiker.town }),
    cars: @cars.map(car => car.view()),
    requests: @requests,
  }
}
