// A room is a group of players who race each other.
import ./refusal { Refusal }

pub const max_members = 6

// Lines for one member of the room, without the last line's ending.
pub data Notice { to: Text, text: Text }

pub type Room { pub readonly members: List<Text> = [] }
  claim @members.size <= max_members

pub fn Room.new() -> Room { Room {} }

pub fn Room.join(edit self, name: Str) -> List<Notice> fails Refusal {
  if @members.has(name) { fail Refusal.name_taken }
  if @members.size >= max_members { fail Refusal.room_full }
  arrival = @tell_everyone("{name} walks up.")
  @members.push(name)
  arrival + [Notice { to: name, text: "Welcome, {name}. By the road: {@members.join(", ")}." }]
}

pub fn Room.leave(edit self, name: Str) -> List<Notice> {
  @members.retain(member => member != name)
  @tell_everyone("{name} has gone home.")
}

fn Room.tell_everyone(self, text: Str) -> List<Notice> {
  @members.map(member => Notice { to: member, text })
}
