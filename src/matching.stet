// Matches riders to cars. Whoever asked first has the first right to a ride, but may be moved to
// another car that goes their way, if that makes room for someone else.
import ./car { Car, Request }

// For each request, the index of the car that takes it, if any does.
pub type Rides = List<Int?>

pub spec fn goes_their_way(car: Car, request: Request) -> Bool {
  car.at == request.from and any stop in car.ahead { stop == request.to }
}

pub spec fn is_allowed(rides: [Int?], requests: [Request], cars: [Car]) -> Bool {
  rides.size == requests.size
    and (every index, car in cars { rides.count(ride => ride == index) <= car.seats })
    and every rider, ride in rides {
      if ride is some(index) {
        0 <= index < cars.size and goes_their_way(cars[index], requests[rider])
      }
    }
}

pub spec fn has_no_seat_for(request: Request, rides: [Int?], cars: [Car]) -> Bool {
  every index, car in cars {
    if goes_their_way(car, request) { rides.count(ride => ride == index) >= car.seats }
  }
}

pub spec fn is_fair(rides: [Int?], requests: [Request], cars: [Car]) -> Bool {
  is_allowed(rides, requests, cars) and every rider, request in requests {
    if rides[rider] is none { has_no_seat_for(request, rides, cars) }
  }
}

pub fn match_riders(requests: [Request], cars: [Car]) -> Rides {
  claim is_fair(result, requests, cars)
  claim every rider, request in requests {
    if result[rider] is not none { request.to.miles < request.from.miles }
  }

  var rides: Rides = List.filled(requests.size, none)
  for rider in 0..requests.size {
    invariant every later in rider..requests.size { rides[later] is none }
    invariant every earlier in 0..rider {
      if rides[earlier] is none { has_no_seat_for(requests[earlier], rides, cars) }
    }

    var tried = Set<Int>()
    if with_rider(rides, rider, requests, cars, edit tried) is some(seated) { rides = seated }
  }

  rides
}

// Seats one more rider, in an empty seat or else in the seat of someone who can be seated
// elsewhere. `tried` has the riders whom this search has already tried to seat.
// allow(may-not-terminate): each call adds a rider to `tried`, and none is tried twice
fn with_rider(
  rides: Rides,
  rider: Int,
  requests: [Request],
  cars: [Car],
  edit tried: Set<Int>,
) -> Rides? {
  proved require is_allowed(rides, requests, cars)
  proved require 0 <= rider < rides.size and rides[rider] is none
  claim if result is none { has_no_seat_for(requests[rider], rides, cars) }
  claim if result is some(seated) {
    is_allowed(seated, requests, cars)
      and (every other, ride in seated {
        (ride is none) == (rides[other] is none and other != rider)
      })
      and every index in 0..cars.size {
        seated.count(ride => ride == index) >= rides.count(ride => ride == index)
      }
  }

  tried.add(rider)
  for index, car in cars {
    if car.accepts(requests[rider]) and rides.count(ride => ride == index) < car.seats {
      var seated = rides
      seated[rider] = index
      return seated
    }
  }

  for other, ride in rides {
    index = ride else continue
    if tried.has(other) or not cars[index].accepts(requests[rider]) { continue }
    var swapped = copy rides
    swapped.swap(rider, other)
    if with_rider(swapped, other, requests, cars, edit tried) is some(seated) { return seated }
  }

  none
}
