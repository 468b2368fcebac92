// How long a room's race waits for those who may act.
part of room

// The clock starts again at each event that calls on someone to act.
fn Room.set_deadline(edit self, events: [Event], now: MonotonicTime) {
  for event in events {
    if event.time_allowed() is some(time) { @deadline = now + time }
  }
}

pub fn Room.is_overdue(self, now: MonotonicTime) -> Bool {
  @deadline is some(deadline) and now >= deadline
}

pub fn Room.keep_time(edit self, now: MonotonicTime) -> List<Notice> {
  if not @is_overdue(now) { return [] }
  edit race = @race else panic("only a race has a deadline")
  events = race.time_out()
  @run_race(events, now)
}
