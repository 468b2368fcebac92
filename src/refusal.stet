// Each reason to refuse a player's command, and how it's explained to them.
import ./command
import ./room
import ./sign

pub type Refusal =
  | unknown_command
  | bad_name
  | name_taken
  | room_full
  | server_full
  | already_joined
  | too_many_letters_back
  | not_crossed_out

pub fn Refusal.explanation(self) -> Text {
  match self {
    :unknown_command => "that isn't a command"
    :bad_name => "type: join NAME [ROOM], each up to {command.max_name_size} letters or digits"
    :name_taken => "someone in that room has that name"
    :room_full => "that room has {room.max_members} hitchhikers already. Try: join NAME ROOM"
    :server_full => "the server is full"
    :already_joined => "you've already joined a room"
    :too_many_letters_back => "you get only {sign.max_letters_back} letters back"
    :not_crossed_out => "each number has to be a different crossed-out letter's"
  }
}
