// Sends the car through other towns, wherever its driver has mentioned none.
pub fn change_secrets(edit car: Car, map: RoadMap, edit rng: Rng) {
  for index, edit stop in car.ahead {
    if index == car.known_stop { continue }
    others = map.towns.filter(town => town.row == stop.row and town != stop)
    stop = others[rng.below(others.size)]
  }
}

test "a car follows the roads, and its driver mentions one true stop" (seed: u64) {
  var rng = random.new(seed)
  map = RoadMap(edit rng)
  for town in map.towns.filter(town => not town.is_on_coast()) {
    cars = pull_up(map, town, edit rng)
    expect Set.of(cars.map(car => car.description)).size == 3
    expect map.next_towns(town).all(next => cars.any(car => car.ahead[0] == next))
    for car in cars {
      route = [town] + car.ahead
      expect route.size is 3 | 4 or (route.size == 2 and route[1].is_on_coast())
      expect car.view().route.count(stop => stop is not none) == 1
      for i, stop in car.ahead {
        expect map.next_towns(route[i]).has(stop)
        expect (car.view().route[i] else stop) == stop
      }
    }
  }
}

test "a driver accepts only towns ahead, from someone who is beside the car" {
  var rng = random.new(1)
  map = RoadMap(edit rng)
  here = map.towns[1]
  car = pull_up(map, here, edit rng)[0]
  expect map.towns.filter(to => car.accepts(Request { rider: "ann", from: here, to })) == car.ahead
  expect not car.accepts(Request { rider: "ann", from: map.start(), to: car.ahead[0] })
}
