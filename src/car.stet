// The cars that pull up, and which towns their drivers accept.
import random { Rng }
import ./road_map { RoadMap, Town }

pub const cars_per_town = 3
pub const min_stops = 2
pub const max_stops = 3
const seat_counts = [1, 1, 2]
const looks: List<Text> = ["red", "blue", "green", "rusty", "muddy", "dented", "shiny", "wheezing"]
const kinds: List<Text> = ["van", "hearse", "pickup", "camper", "coupe", "milk truck", "tractor"]

// A hitchhiker who stands in `from` and shows `to`.
pub data Request { rider: Text, from: Town, to: Town }

pub type Car {
  pub readonly description: Text,
  pub readonly seats: Size,
  pub readonly at: Town,
  pub readonly ahead: List<Town>,  // the rest of the route, which is secret until the car leaves
  known_stop: Int,                 // the index of the one stop that the driver mentions
}
  claim every stop in @ahead { stop.miles < @at.miles }

pub fn pull_up(map: RoadMap, town: Town, edit rng: Rng) -> List<Car> {
  require not town.is_on_coast()

  var cars = List<Car>()
  for kind in rng.sample(kinds, cars_per_town) {
    var ahead = plan_route(map, town, edit rng)

    // Some car takes each road out of town, so a near town is a safe bet and a far one a gamble.
    if cars.size == cars_per_town - 1 and unserved_town(map, town, cars) is some(next) {
      while ahead[0] != next { ahead = plan_route(map, town, edit rng) }
    }

    cars.push(Car {
      description: "{looks[rng.below(looks.size)]} {kind}",
      seats: seat_counts[rng.below(seat_counts.size)],
      at: town,
      known_stop: rng.below(ahead.size),
      ahead,
    })
  }

  cars
}

fn unserved_town(map: RoadMap, town: Town, cars: [Car]) -> Town? {
  map.next_towns(town).first_where(next => cars.all(car => not car.ahead.has(next)))
}

// The route ends early if it reaches the coast.
fn plan_route(map: RoadMap, start: Town, edit rng: Rng) -> List<Town> {
  claim every stop in result { stop.miles < start.miles }

  var route = List<Town>(), town = start
  for _ in 0..rng.between(min_stops, max_stops) {
    onward = map.next_towns(town)
    if onward.is_empty() { break }
    town = onward[rng.below(onward.size)]
    route.push(town)
  }

  route
}

// What anyone may know of a car that has yet to leave. `route` has none for each secret stop.
pub data CarView { description: Str, seats: Size, at: read Town, route: List<read Town?> }

pub fn Car.view(self) -> CarView {
  CarView {
    description: @description,
    seats: @seats,
    at: @at,
    route: List.filled_by(@ahead.size, stop => if stop == @known_stop {
      @ahead.get(stop)
    } else {
      none
    }),
  }
}

// Whether the cars differ only in the stops that their drivers don't mention.
pub spec fn Car.looks_like(self, other: Car) -> Bool {
  (@description, @seats, @at) == (other.description, other.seats, other.at)
    and @ahead.size == other.ahead.size
    and @known_stop == other.known_stop
    and @ahead.get(@known_stop) == other.ahead.get(@known_stop)
}

pub fn Car.accepts(self, request: Request) -> Bool {
  request.from == @at and @ahead.has(request.to)
}

// Whether a car from `here` could get to `town`.
pub fn is_in_reach(here: Town, town: Town) -> Bool {
  here.leads_to(town) and town.row - here.row <= max_stops
}

pub fn towns_in_reach(here: Town, towns: [Town]) -> List<Town> {
  towns.filter(town => is_in_reach(here, town))
}
