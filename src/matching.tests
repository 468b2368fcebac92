import random
import ./road_map { RoadMap }

// Tries every way to seat all of `requests`, given the cars whose seats are already `taken`.
fn all_fit(requests: [Request], cars: [Car], taken: List<Int>) -> Bool {
  request = requests.first() else return true
  for index, car in cars {
    if car.at != request.from or not car.ahead.has(request.to) { continue }
    if taken.count(each => each == index) == car.seats { continue }
    if all_fit(requests[1..], cars, taken + [index]) { return true }
  }

  false
}

fn six_requests_in_two_towns(seed: u64) -> (List<Request>, List<Car>) {
  var rng = random.new(seed)
  map = RoadMap(edit rng)
  cars = car.pull_up(map, map.towns[1], edit rng) + car.pull_up(map, map.towns[2], edit rng)
  var requests = List<Request>()
  for rider in 0..6 {
    (from, to) = (map.towns[rng.between(1, 2)], map.towns[rng.between(2, 9)])
    requests.push(Request { rider: "p{rider}", from, to })
  }

  (requests, cars)
}

test "a rider is left only if they can't fit along with those who asked earlier" (seed: u64) {
  (requests, cars) = six_requests_in_two_towns(seed)
  rides = match_riders(requests, cars)
  var seated = List<Request>()
  for rider, request in requests {
    fits = all_fit(seated + [request], cars, [])
    expect (rides[rider] is not none) == fits
    if fits { seated.push(request) }
  }
}

test "no larger group of riders would fit" (seed: u64) {
  (requests, cars) = six_requests_in_two_towns(seed)
  seated = match_riders(requests, cars).count(ride => ride is not none)
  var groups: List<List<Request>> = [[]]
  for request in requests { groups += groups.map(group => group + [request]) }
  expect groups.filter(group => all_fit(group, cars, [])).map(group => group.size).max() == seated
}

expect match_riders([], []).is_empty()

test "a rider changes cars to make room, but never loses the ride" {
  var rng = random.new(1)
  map = RoadMap(edit rng)
  cars = car.pull_up(map, map.start(), edit rng)
  expect cars.map(car => "{car.seats}: {car.ahead.map(stop => stop.name).join(" ")}")
    == ["1: ALE MARL", "1: ORE MALT ARLEN", "1: ORE SALE ARLEN"]

  requests = ["ORE", "MALT", "ARLEN", "NOWHERE", "STORE"].map(name => Request {
    rider: name.lower_ascii(),
    from: map.start(),
    to: map.town_named(name) else panic("no such town"),
  })

  expect match_riders(requests[..1], cars) == [1]
  expect match_riders(requests, cars) == [2, 1, none, none, none]
}
