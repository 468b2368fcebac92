// Each reason to refuse a player's command, and how it's explained to them.
import ./command
import ./race
import ./remark
import ./room
import ./sign

pub type Refusal =
  | unknown_command
  | bad_name
  | name_taken
  | room_full
  | server_full
  | already_joined
  | too_many_letters_back
  | not_crossed_out
  | not_racing
  | not_your_turn
  | sign_expected
  | request_expected
  | letters_back_expected
  | bad_letters
  | too_few_towns
  | no_such_town
  | cannot_spell
  | not_a_town
  | not_joined
  | no_race
  | race_under_way
  | bad_numbers
  | bad_level
  | no_such_computer
  | no_place_for_computer
  | bad_remark

pub fn Refusal.explanation(self) -> Text {
  match self {
    :unknown_command => "that isn't a whole command. For a list, type: help"
    :bad_name => "type: join NAME [ROOM], each up to {command.max_name_size} letters or digits"
    :name_taken => "someone in that room has that name"
    :room_full => "that room has {room.max_members} hitchhikers already. Try: join NAME ROOM"
    :server_full => "the server is full"
    :already_joined => "you've already joined a room"
    :too_many_letters_back => "you get only {sign.max_letters_back} letters back"
    :not_crossed_out => "each number has to be a different crossed-out letter's"
    :not_racing => "you aren't in a race right now"
    :not_your_turn => "it isn't your turn"
    :sign_expected => "it's time to write your sign. Type: write LETTERS, then: ready"
    :request_expected => "it's time to ask for a ride. Type: show TOWN, or: pass"
    :letters_back_expected => "it's time to take letters back. Type: back NUMBERS, or: keep"
    :bad_letters => "a sign holds up to {sign.max_letters} letters, A to Z"
    :too_few_towns => "a sign has to spell at least {race.min_towns} towns"
    :no_such_town => "there's no such town on the map"
    :cannot_spell => "your sign can't spell that town now"
    :not_a_town => "those numbers don't spell a town, left to right, in letters you still have"
    :not_joined => "you haven't joined yet. Type: join NAME [ROOM]"
    :no_race => "no race is on. Type: start"
    :race_under_way => "a race is already on"
    :bad_numbers => "give letters by the numbers under them, with spaces between"
    :bad_level => "invite whom? Type: invite easy, or: invite sharp"
    :no_such_computer => "there's no such computer hitchhiker here"
    :no_place_for_computer => "this room has {room.max_members} hitchhikers already"
    :bad_remark => "say 1 to {remark.max_size} plain letters, digits or punctuation marks"
  }
}
