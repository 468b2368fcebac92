// Reads the lines that players type. Case doesn't matter.
import ./refusal { Refusal }

pub const max_name_size = 12
const default_room = "layby"

pub type Command = join(name: Text, room: Text) | quit

pub fn parse(line: [u8]) -> Command fails Refusal {
  text = line.utf8_lossy().lower_ascii()
  match text.words().list() {
    ["join", name] => :join(parse_name(name), default_room)
    ["join", name, room] => :join(parse_name(name), parse_name(room))
    ["join", ..] => fail Refusal.bad_name
    ["quit"] => :quit
    else => fail Refusal.unknown_command
  }
}

// Other players see a name, so it mustn't be able to pass for a message or a terminal's escape.
fn parse_name(word: Str) -> Text fails Refusal {
  if word.size > max_name_size { fail Refusal.bad_name }
  if not word.bytes.all(byte => byte is 'a'..='z' | '0'..='9') { fail Refusal.bad_name }
  word
}

expect parse(" JOIN  Ann ") == :join("ann", "layby")
expect parse("join ann Diner2") == :join("ann", "diner2")
expect parse(each("join", "join a b c", "join a:", "join abcdefghijklm", "join é")) fails :bad_name
expect parse("thumb") fails :unknown_command
