// What a room sends to its people, and which of it they may miss.

// Lines for one person in the room, without the last line's ending. Chatter is remarks, and news of
// who comes and goes between races. Anyone can cause any amount of it, so some may be skipped.
pub data Notice { to: Text, text: Text, is_chatter: Bool = false }

pub fn chatter(listeners: [Text], text: Str) -> List<Notice> {
  listeners.map(to => Notice { to, text, is_chatter: true })
}

// None of these is ever skipped.
pub fn essential(listeners: [Text], text: Str) -> List<Notice> {
  listeners.map(to => Notice { to, text })
}

pub fn arrival_of(name: Str) -> Text {
  // Claims on Room tell an arrival from the news of a race by this function.
  claim result.ends_with(" walks up.")

  "{name} walks up."
}

pub fn departure_of(name: Str) -> Text { "{name} has gone home." }
