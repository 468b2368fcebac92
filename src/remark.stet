// What people may say to each other.
import ./refusal { Refusal }

pub const max_size = 200
const blanks = ascii_set(" \t")

// With a line ending or a terminal's escape in it, a remark could pass for someone else's line.
pub type Remark = Text where 1 <= it.size <= max_size and it.bytes.all(byte => byte is ' '..='~')

// Only spaces and tabs are tidied away. Any other white space gets the remark refused.
pub fn parse(typed: Str) -> Remark fails Refusal {
  tidied = typed.split_in(blanks).filter(word => not word.is_empty()).join(" ")
  Remark.of(tidied) else fail Refusal.bad_remark
}

expect parse(" \tWell,\t maybe  NOT! ~ ") == "Well, maybe NOT! ~"
expect parse(" x" + " ".repeat(900) + "x".repeat(198) + "\t") == "x " + "x".repeat(198)
expect parse(each("", " \t ", "café", "x".repeat(201), "x ".repeat(101))) fails :bad_remark

test "wherever it stands, a character is refused unless it's printable ASCII or a tab" {
  code = each(0..256)
  (before, after) = each(("", "b"), ("a", "b"), ("a", ""))
  typed = "{before}{Char(u8(code))}{after}"
  if code == 9 or code == 32 {
    expect parse(typed) == "{before} {after}".trim()
  } else if 33 <= code <= 126 {
    expect parse(typed) == typed
  } else {
    expect parse(typed) fails :bad_remark
  }
}
