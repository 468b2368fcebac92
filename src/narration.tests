import random
import ./race { Race }

fn is_hidden_in(word: Str, letters: Str) -> Bool {
  if word.is_empty() { return true }
  if letters.is_empty() { return false }
  (word[0] == letters[0] and is_hidden_in(word[1..], letters[1..]))
    or is_hidden_in(word, letters[1..])
}

test "the towns that are printed are just those in the letters that are printed" (seed: u64) {
  var race = Race(["ann"], seed), rng = random.stream(seed, 1)
  _ = race.play("ann", :write(spare_sign(race.map).letters + "EA"))
  while race.phase is not :over {
    view = sign_view(race.view("ann")) else panic("ann is racing")
    lines = view.lines()
    listed = lines
      .filter(line => line.starts_with("Spells"))
      .flat_map(line => line.words().list()[4..].filter(word => word != "nothing"))
    hidden = race.map.towns.map(town => town.name).filter(name => is_hidden_in(name, lines[1]))
    expect listed.sorted().join(" ") == hidden.sorted().join(" ")

    _ = race.play("ann", match race.phase {
      :asking => :show(hidden[rng.below(hidden.size)])
      :taking_back => {
        crossed = List.filled_by(14, i => i).filter(i => lines[1][4 * i + 1] == '(')
        :take_back(rng.sample(crossed, 3))
      }
      else => :ready
    })
  }
}
