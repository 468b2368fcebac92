import ./car { towns_in_reach }
import ./race { Race }

fn first_round(seed: u64) -> Race {
  var race = Race(["ann", "bob"], seed)
  for name in ["ann", "bob"] { _ = race.play(name, :ready) }
  race
}

test "a town that's been held up is a worse bet" {
  var race = first_round(1)
  start = race.map.start()
  ale = race.map.town_named("ALE") else panic("this seed's map has ALE")
  expect of_a_seat(start, ale, race.view("bob")) == 1.0
  _ = race.play("ann", :show("ALE"))

  // ann will get the one sure seat. Two more cars go to ARLEN, and one way in three is by ALE.
  expect race.view("bob").cars.count(car => car.route.any(stop => stop?.name == "ARLEN")) == 2
  expect (of_a_seat(start, ale, race.view("bob")) - 5.0 / 9.0).abs() < 1e-9
}

test "the odds are borne out by the cars" {
  var seats = List<(F64, Bool)>(), later = List<(F64, Bool)>()
  for seed in 0..400 {
    var race = first_round(u64(seed))
    before = copy race
    _ = race.play("ann", :pass)
    :cars_left(cars, _, _) = race.play("bob", :pass)[1] else panic("the cars leave")
    start = race.map.start()
    for town in towns_in_reach(start, race.map.towns) {
      has_car = cars.any(car => car.ahead.has(town))
      seats.push((of_a_seat(start, town, before.view("ann")), has_car))
      later.push((of_a_later_car(start, town), has_car))
    }
  }

  for bets in [seats, later] {
    expect bets.all(((chance, came)) => 0.0 <= chance <= 1.0 and chance != F64(Int(not came)))
    for _, alike in bets.group_by(((chance, _)) => (chance * 3.0).to_int_clamped(0, 2)) {
      surprise = alike.sum(((chance, came)) => F64(Int(came)) - chance) / F64(alike.size)
      expect surprise.abs() < 0.1
    }
  }
}
