// Proves that a view keeps the race's secrets, by comparing two races that differ in nothing else.
// Refusals are made from a view by `judge`, and all other words about a race in room_racing.stet.
part of race

// Whether the races differ only in other people's signs, in the stops that drivers haven't
// mentioned, and in which cars are to come.
pub spec fn Race.looks_like(self, other: Race, reader: Str) -> Bool {
  identical(@map, other.map)
    and (@phase, @round, @awaited, @requests)
      == (other.phase, other.round, other.awaited, other.requests)
    and @hitchhikers.size == other.hitchhikers.size
    and (every index, entry in @hitchhikers.entry_list() {
      twin = other.hitchhikers.entry_list()[index]
      twin.key == entry.key
        and twin.value.town == entry.value.town
        and (entry.key != reader or twin.value.sign == entry.value.sign)
    })
    and @cars.size == other.cars.size
    and every index, car in @cars { car.looks_like(other.cars[index]) }
}

pub proof fn a_view_has_no_secrets(one: Race, other: Race, reader: Str) {
  require one.looks_like(other, reader)

  claim identical(one.view(reader), other.view(reader))
}
