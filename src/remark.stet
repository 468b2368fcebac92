// What people may say to each other.
import ./command
import ./refusal { Refusal }

pub const max_size = 200
const screen_width = 80
const blanks = ascii_set(" \t")

// With a line ending or a terminal's escape in it, a remark could pass for someone else's line.
pub type Remark = Text where 1 <= it.size <= max_size and it.bytes.all(byte => byte is ' '..='~')

// Only spaces and tabs are tidied away. Any other white space gets the remark refused.
pub fn parse(typed: Str) -> Remark fails Refusal {
  tidied = typed.split_in(blanks).filter(word => not word.is_empty()).join(" ")
  Remark.of(tidied) else fail Refusal.bad_remark
}

// Whether each line fits in a row of 80 columns, names its speaker first, and then has nothing that
// could begin another row or rub that name out.
pub spec fn has_only_rows_from(speaker: Str, text: Str) -> Bool {
  every line in text.bytes.parts('\n') {
    line.size <= 80
      and line.starts_with(speaker.bytes + " says: ".bytes)
      and every at in speaker.size..line.size { 32 <= line[at] <= 126 }
  }
}

// Returns the lines that a listener gets. If a terminal had to wrap one, the speaker could choose
// how its next row began.
pub fn quote(speaker: Str, words: Str) -> Text {
  require speaker.size <= command.max_name_size and not speaker.has('\n')
  require words.size <= max_size
  proved require every byte in words.bytes { byte is ' '..='~' }

  claim has_only_rows_from(speaker, result)
  decreases words.size

  prefix = "{speaker} says: "
  width = screen_width - prefix.size
  if words.size <= width { return prefix + words }
  (first, rest) = match words[..width + 1].find_last(' ') {
    some(space) => (words[..space], words[space + 1..])
    none => (words[..width], words[width..])
  }

  "{quote(speaker, first)}\n{quote(speaker, rest)}"
}

expect parse(" \tWell,\t maybe  NOT! ~ ") == "Well, maybe NOT! ~"
expect parse(" x" + " ".repeat(900) + "x".repeat(198) + "\t") == "x " + "x".repeat(198)
expect parse(each("", " \t ", "café", "x".repeat(201), "x ".repeat(101))) fails :bad_remark

test "wherever it stands, a character is refused unless it's printable ASCII or a tab" {
  code = each(0..256)
  (before, after) = each(("", "b"), ("a", "b"), ("a", ""))
  typed = "{before}{Char(u8(code))}{after}"
  if code == 9 or code == 32 {
    expect parse(typed) == "{before} {after}".trim()
  } else if 33 <= code <= 126 {
    expect parse(typed) == typed
  } else {
    expect parse(typed) fails :bad_remark
  }
}

type NameSize = Int where 1 <= it <= 12
type WordSize = Int where 1 <= it <= 150

// The model fills each line a word at a time, and cuts up only a word that no line could hold.
test "a remark breaks at the last space that lets a line fit" (
  name_size: NameSize,
  word_sizes: [WordSize; 12],
) {
  speaker = "n".repeat(name_size)
  width = 80 - "{speaker} says: ".size
  words = parse(word_sizes.map(size => size.zero_pad(size)).join(" ").first_bytes(200))
  var lines = List<Text>()
  for word in words.words() {
    if lines.last() is some(line) and line.size + 1 + word.size <= width {
      lines[lines.size - 1].add(" {word}")
    } else {
      for piece in word.bytes.chunks(width) { lines.push(piece.utf8_lossy()) }
    }
  }

  expect quote(speaker, words) == lines.map(line => "{speaker} says: {line}").join("\n")
}
