test "only a new turn or phase restarts the clock" {
  start = Clock.monotonic()
  var room = Room(1)
  for name in ["ann", "bob", "cat"] { _ = room.join(name) }
  expect not room.is_overdue(start + 24h)

  _ = room.obey("ann", :start, start)
  _ = room.obey("ann", :play(:write("SMALRTOERNSEA")), start + 4m)
  _ = room.obey("bob", :play(:ready), start + 4m)
  expect room.keep_time(start + 299s).is_empty()
  expect room.keep_time(start + 5m).has(Notice { to: "bob", text: "cat ran out of time." })

  _ = room.leave("cat", start + 330s)
  expect not room.is_overdue(start + 359s) and room.is_overdue(start + 6m)
  _ = room.leave("ann", start + 350s)
  expect not room.is_overdue(start + 409s) and room.is_overdue(start + 410s)
  _ = room.leave("bob", start + 400s)
  expect not room.is_overdue(start + 24h)
}

type Person = ann | bob | cat
type Step = join(Person) | leave(Person) | send(Person, RoomCommand) | wait

test "whatever players do, their race ends once they fall silent" (seed: u64, steps: List<Step>) {
  var room = Room(seed), now = Clock.monotonic()
  for person in Person.all { _ = room.join(person.name) }
  _ = room.obey("ann", :start, now)
  for step in steps + List.filled(1 + 8 * 4, Step.wait) {
    now += 5m
    notices = match step {
      :join(person) => room.join(person.name)
      :leave(person) if room.members.has(person.name) => room.leave(person.name, now)
      :send(person, order) if room.members.has(person.name) => room.obey(person.name, order, now)
      else => room.keep_time(now)
    } catch _ {
      continue
    }

    expect notices.all(notice => room.members.has(notice.to))
  }

  expect room.race is none
}
