// Estimates the chance of a ride, from what anyone can see. It takes each road to fork, so it's a
// little out at the map's edges.
import ./car { CarView, cars_per_town, is_in_reach, max_stops, min_stops }
import ./road_map { Town }
import ./view { View }

// The chance that a car in a later round will go from `here` to `town`.
pub fn of_a_later_car(here: Town, town: Town) -> F64 {
  require is_in_reach(here, town)

  roads = town.row - here.row
  if roads == 1 { return 1.0 }  // Some car takes each road out.
  goes_so_far = if roads <= min_stops { 1.0 } else { 0.5 }
  1.0 - (1.0 - goes_so_far * of_passing(here, town)).powi(cars_per_town)
}

// The chance that the waiting cars have a seat to `town`, after those who have already shown it.
pub fn of_a_seat(here: Town, town: Town, view: View) -> F64 {
  rivals = view.requests.count(request => request.from == here and request.to == town)
  if rivals == 0 and town.row == here.row + 1 and here.leads_to(town) { return 1.0 }
  of_enough_seats(view.cars.filter(car => car.at == here), town, rivals + 1)
}

// allow(may-not-terminate): each call has one car fewer, and a town has three
fn of_enough_seats(cars: [CarView], town: Town, wanted: Int) -> F64 {
  if wanted <= 0 { return 1.0 }
  car = cars.first() else return 0.0
  goes = of_stopping(car, town)
  goes * of_enough_seats(cars[1..], town, wanted - car.seats)
    + (1.0 - goes) * of_enough_seats(cars[1..], town, wanted)
}

fn of_stopping(car: CarView, town: Town) -> F64 {
  if town.row - car.at.row > car.route.size { return 0.0 }
  some(some(mentioned)) =
    car.route.first_where(stop => stop is not none) else panic("each driver mentions a stop")
  if mentioned.row <= town.row { return of_passing(mentioned, town) }
  of_passing(car.at, town) * of_passing(town, mentioned) / of_passing(car.at, mentioned)
}

// The chance that a car in `from` is in `to` when it gets to that row.
fn of_passing(from: Town, to: Town) -> F64 {
  require to.row - from.row <= max_stops

  roads = to.row - from.row
  if not from.leads_to(to) {
    return if from == to { 1.0 } else { 0.0 }
  }

  ways = if (to.column - from.column).abs() == roads { 1 } else { roads }
  F64(ways) / F64(1 << roads)
}
