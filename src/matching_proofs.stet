// Why a search that finds no seat shows that there's no way to make room. The riders that it tried
// all want the same few cars, which they already fill, so one of them has to stay behind.
part of matching

// Whether every car that goes the way of `request` is full, and only of riders in `group`.
spec fn is_boxed_in(request: Request, group: Set<Int>, rides: [Int?], cars: [Car]) -> Bool {
  has_no_seat_for(request, rides, cars) and every other, ride in rides {
    if ride is some(index) and 0 <= index < cars.size and goes_their_way(cars[index], request) {
      group.has(other)
    }
  }
}

// If a boxed-in group has someone without a seat, then so does it in any `rival` seating.
proof fn no_room_for_all(
  group: Set<Int>,
  rider: Int,
  rides: [Int?],
  rival: [Int?],
  requests: [Request],
  cars: [Car],
) {
  require is_allowed(rides, requests, cars), is_allowed(rival, requests, cars)
  require group.has(rider), 0 <= rider < rides.size, rides[rider] is none
  require every member in group {
    0 <= member < requests.size and is_boxed_in(requests[member], group, rides, cars)
  }

  claim any member in group { rival[member] is none }

  if every member in group { rival[member] is not none } {
    wanted = cars.map(car => any member, request in requests {
      group.has(member) and goes_their_way(car, request)
    })

    full_cars_hold_most(rides, rival, wanted, cars.size)
    one_more_rides(rides, rival, rider, wanted, cars.size)
  }
}

// Whether `ride` is in one of the first `end` cars, and that car is `wanted`.
spec fn is_among(ride: Int?, wanted: [Bool], end: Int) -> Bool {
  ride is some(index) and index < end and wanted.get(index) == true
}

spec fn riders_among(rides: [Int?], wanted: [Bool], end: Int) -> Int {
  rides.count(ride => is_among(ride, wanted, end))
}

proof fn add_a_car(rides: [Int?], wanted: [Bool], index: Int) {
  require 0 <= index < wanted.size
  claim riders_among(rides, wanted, index + 1)
    == riders_among(rides, wanted, index)
      + if wanted[index] { rides.count(ride => ride == index) } else { 0 }
}

proof fn full_cars_hold_most(rides: [Int?], rival: [Int?], wanted: [Bool], end: Int) {
  require 0 <= end <= wanted.size
  require every index, is_wanted in wanted {
    if is_wanted {
      rival.count(ride => ride == index) <= rides.count(ride => ride == index)
    }
  }

  claim riders_among(rival, wanted, end) <= riders_among(rides, wanted, end)

  if end > 0 {
    full_cars_hold_most(rides, rival, wanted, end - 1)
    add_a_car(rival, wanted, end - 1)  // The rival's count grows by its riders in that car.
  }
}

proof fn one_more_rides(rides: [Int?], rival: [Int?], rider: Int, wanted: [Bool], end: Int) {
  require rival.size == rides.size
  require every other, ride in rides {
    if is_among(ride, wanted, end) { is_among(rival[other], wanted, end) }
  }

  claim riders_among(rival, wanted, end) >= riders_among(rides, wanted, end)
  claim if 0 <= rider < rides.size
      and rides[rider] is none
      and is_among(rival[rider], wanted, end) {
    riders_among(rival, wanted, end) > riders_among(rides, wanted, end)
  }

  if rides.size > 0 {
    one_more_rides(rides[1..], rival[1..], rider - 1, wanted, end)
  }
}
