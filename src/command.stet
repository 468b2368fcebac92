// Reads the lines that players type. Case doesn't matter, except that a remark keeps its own.
import ./computer { Level }
import ./race { Move }
import ./refusal { Refusal }
import ./sign

pub const max_name_size = 12
const default_room = "layby"

pub type Command = join(name: Text, room: Text) | help | quit | in_room(RoomCommand)

pub type RoomCommand =
  | invite(Level)
  | dismiss(name: Text)
  | start
  | play(Move)
  | look(Topic)
  | say(typed: Text)

pub type Topic = map | sign | cars | who

pub const help_text = """
  Write one sign with several towns hidden in it, to be read from left to right by
  skipping letters. Each round, cars pull up, and each driver mentions one stop.
  In turn, show one town, which crosses out all your other letters. You ride if a
  car beside you goes there and has a seat, and earlier turns are seated first.
  Ride or not, you then take back up to {sign.max_letters_back} crossed-out letters.
  When someone reaches the coast, or after {race.last_round} rounds, the nearest to it wins.

    join NAME [ROOM]  meet the others in a room
    say WORDS         talk to the room, though racers can't hear those who watch
    invite LEVEL      add a computer hitchhiker: invite easy, or: invite sharp
    dismiss NAME      send a computer hitchhiker away
    start             begin a race for everyone in the room
    write LETTERS     write your sign, as often as you like
    ready             keep the sign that you have
    show TOWN         ask for a ride, with the leftmost letters that spell it
    show NUMBERS      the same with letters that you pick, as in: show 2 5 6
    back NUMBERS      take letters back, as in: back 1 7
    keep              take no letters back
    pass              give up your turn, which earns no letters back
    sign              your sign, and every town that it can still spell
    map               the roads, and each town's miles to the coast
    cars              the cars that are waiting
    who               where everyone is, and who has yet to act
    help, quit

  """

pub fn parse(line: [u8]) -> Command fails Refusal {
  typed = line.utf8_lossy()
  text = typed.lower_ascii()
  match text.words().list() {
    ["join", name] => :join(parse_name(name), default_room)
    ["join", name, room] => :join(parse_name(name), parse_name(room))
    ["join", ..] => fail Refusal.bad_name
    ["quit"] => :quit
    ["help"] => :help
    ["invite", word] if Level.from_name(word) is some(level) => :in_room(:invite(level))
    ["invite", ..] => fail Refusal.bad_level
    ["dismiss", name] => :in_room(:dismiss(name))
    ["say", ..] => :in_room(:say(typed.trim_start()["say".size..]))
    ["start"] => :in_room(:start)
    [word] if Topic.from_name(word) is some(topic) => :in_room(:look(topic))
    words => :in_room(:play(parse_move(words)))
  }
}

fn parse_move(words: [Str]) -> Move fails Refusal {
  match words {
    ["write", _, ..] => :write(words[1..].join("").upper_ascii())
    ["ready"] => :ready
    ["show", town] => :show(town.upper_ascii())
    ["show", _, ..] => :show_places(parse_places(words[1..]))
    ["back", _, ..] => :take_back(parse_places(words[1..]))
    ["keep"] => :take_back([])
    ["pass"] => :pass
    else => fail Refusal.unknown_command
  }
}

fn parse_places(words: [Str]) -> List<Int> fails Refusal {
  words.map(word => {
    number = word.to_int() else fail Refusal.bad_numbers
    if not (1 <= number <= sign.max_letters) { fail Refusal.bad_numbers }
    number - 1
  })
}

// Other players see a name, so it mustn't be able to pass for a message or a terminal's escape.
// Only a computer's name has a hyphen.
fn parse_name(word: Str) -> Text fails Refusal {
  if word.size > max_name_size { fail Refusal.bad_name }
  if not word.bytes.all(byte => byte is 'a'..='z' | '0'..='9') { fail Refusal.bad_name }
  word
}

expect parse(" JOIN  Ann ") == :join("ann", "layby")
expect parse("join ann Diner2") == :join("ann", "diner2")
expect parse(each("join", "join a b c", "join a:", "join abcdefghijklm", "join é")) fails :bad_name
expect parse(each("thumb", "back", "show", "pass 1", "keep 1")) fails :unknown_command
expect parse("Invite EASY") == :in_room(:invite(:easy))
expect parse(each("invite", "invite hard", "invite easy easy")) fails :bad_level
expect parse("dismiss Easy-1") == :in_room(:dismiss("easy-1"))
expect parse(each("dismiss", "dismiss easy 1")) fails :unknown_command
expect parse(" \tSay  Hi\r") == :in_room(:say("  Hi\r"))
expect parse(each("sayhi", "says hi")) fails :unknown_command
expect parse("write Sal ore") == :in_room(:play(:write("SALORE")))
expect parse("show 1 3 14") == :in_room(:play(:show_places([0, 2, 13])))
expect parse("Keep") == :in_room(:play(:take_back([])))
expect parse("back 1 " + each("0", "15", "e", "-9223372036854775808")) fails :bad_numbers
