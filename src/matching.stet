// Matches riders to cars. Whoever asked first has the first right to a ride, but may be moved to
// another car that goes their way, if that makes room for someone else.
part matching_proofs

import ./car { Car, Request }

// For each request, the index of the car that takes it, if any does.
pub type Rides = List<Int?>

pub spec fn goes_their_way(car: Car, request: Request) -> Bool {
  car.at == request.from and any stop in car.ahead { stop == request.to }
}

pub spec fn is_allowed(rides: [Int?], requests: [Request], cars: [Car]) -> Bool {
  rides.size == requests.size
    and (every index, car in cars { rides.count(ride => ride == index) <= car.seats })
    and every rider, ride in rides {
      if ride is some(index) {
        0 <= index < cars.size and goes_their_way(cars[index], requests[rider])
      }
    }
}

pub spec fn has_no_seat_for(request: Request, rides: [Int?], cars: [Car]) -> Bool {
  every index, car in cars {
    if goes_their_way(car, request) { rides.count(ride => ride == index) >= car.seats }
  }
}

// Whether `rider` could only ride if someone with an earlier turn lost their ride, however everyone
// was seated.
pub spec fn is_crowded_out(rider: Int, rides: [Int?], requests: [Request], cars: [Car]) -> Bool {
  every rival: Rides {
    if is_allowed(rival, requests, cars) and rival.get(rider) is some(some(_)) {
      any earlier in 0..rider {
        rides.get(earlier) is some(some(_)) and rival[earlier] is none
      }
    }
  }
}

pub spec fn is_fair(rides: [Int?], requests: [Request], cars: [Car]) -> Bool {
  is_allowed(rides, requests, cars) and every rider, request in requests {
    if rides[rider] is none {
      has_no_seat_for(request, rides, cars) and is_crowded_out(rider, rides, requests, cars)
    }
  }
}

pub fn match_riders(requests: [Request], cars: [Car]) -> Rides {
  claim is_fair(result, requests, cars)
  claim every rider, request in requests {
    if result[rider] is not none { request.to.miles < request.from.miles }
  }

  var rides: Rides = List.filled(requests.size, none)
  for rider in 0..requests.size {
    invariant every later in rider..requests.size { rides[later] is none }
    invariant every earlier in 0..rider {
      if rides[earlier] is none { has_no_seat_for(requests[earlier], rides, cars) }
    }

    invariant every earlier in 0..rider {
      if rides[earlier] is none { is_crowded_out(earlier, rides, requests, cars) }
    }

    var tried = Set<Int>()
    if with_rider(rides, rider, requests, cars, edit tried) is some(seated) {
      rides = seated
    } else {
      prove every rival: Rides {
        if is_allowed(rival, requests, cars) {
          any member in tried { rival[member] is none }
        }
      } by {
        no_room_for_all(tried, rider, rides, rival, requests, cars)
      }

      prove is_crowded_out(rider, rides, requests, cars)
    }
  }

  rides
}

// Seats one more rider, in an empty seat or else in the seat of someone who can be seated
// elsewhere. `tried` has the riders whom this search has already tried to seat.
// allow(may-not-terminate): each call adds a rider to `tried`, and none is tried twice
fn with_rider(
  rides: Rides,
  rider: Int,
  requests: [Request],
  cars: [Car],
  edit tried: Set<Int>,
) -> Rides? {
  proved require is_allowed(rides, requests, cars)
  proved require 0 <= rider < rides.size and rides[rider] is none and not tried.has(rider)
  claim tried.has(rider) and every member in old tried { tried.has(member) }
  claim if result is none {
    every member in tried {
      if not (old tried).has(member) {
        0 <= member < rides.size
          and (member == rider or rides[member] is not none)
          and is_boxed_in(requests[member], tried, rides, cars)
      }
    }
  }

  claim if result is some(seated) {
    is_allowed(seated, requests, cars)
      and (every other, ride in seated {
        (ride is none) == (rides[other] is none and other != rider)
      })
      and every index in 0..cars.size {
        seated.count(ride => ride == index) >= rides.count(ride => ride == index)
      }
  }

  tried.add(rider)
  for index, car in cars {
    if car.accepts(requests[rider]) and rides.count(ride => ride == index) < car.seats {
      var seated = rides
      seated[rider] = index
      return seated
    }
  }

  for other, ride in rides {
    invariant tried.has(rider) and every member in old tried { tried.has(member) }
    invariant every member in tried {
      if not (old tried).has(member) and member != rider {
        0 <= member < rides.size
          and rides[member] is not none
          and is_boxed_in(requests[member], tried, rides, cars)
      }
    }

    invariant every passed in 0..other {
      if rides[passed] is some(index) and goes_their_way(cars[index], requests[rider]) {
        tried.has(passed)
      }
    }

    index = ride else continue
    if tried.has(other) or not cars[index].accepts(requests[rider]) { continue }
    var swapped = copy rides
    swapped.swap(rider, other)
    if with_rider(swapped, other, requests, cars, edit tried) is some(seated) { return seated }
  }

  none
}
