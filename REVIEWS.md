# Reviews

## 2027-01-08, at 781ed8c, after `say` was added

Tried on the built server, with no fault found:

- 1,000 races of one to six, with computers, talk, ties and people leaving, against a separate
  referee for signs, town lists, hints, routes, seats, the right to a ride and the winners.
- Odd bytes and line endings in `say`, lines around 1,024 bytes, commands before `join`, a client
  that stops sending, twenty joins at once, 6,000 players, and a restart in mid-race.
- Pastes of up to 200,000 remarks, of which readers who kept up missed none. With 50 clients talking
  or racing flat out, the slowest reply in another room took 28 ms.
- Talking during a turn, which still ended at 60 seconds. On a simulated clock, a line left half
  typed for 100 minutes, and two hours of silence while someone else talks.

### Bugs

I found none in the rules of the race. All three need a flood, and a player who reads slowly or not
at all. NOTES.md admits the first two for talk, but they break rules that it says must always hold.
Below, the seed is 7, ann and bob are in one room, and a *flood* is bob sending `say` with 200 x's
2,500 times, which takes 0.1 s.

**1. A flood of talk costs a slow reader their turn.**

- Input: ann reads steadily at 5 KB/s. bob types `start`, and ann types `write smalrtoernsea` and
  `ready`. bob floods, and types `ready`. ann shows a town as soon as she sees "Your turn."
- Right: she gets her turn, as she does in silence, where the prompt takes 0.1 s. By rules 20 and
  21, talk can't make her miss any of her race, or change how it goes.
- Seen: "ann ran out of time." Her prompt came after 95 s, behind 474 KB. 1,500 remarks were enough
  too. At 7 KB/s she lost 55 of her 60 seconds, and at 50 KB/s she lost 9.

**2. Talk, or coming and going, gets someone disconnected well within two hours.**

- Input: ann stops reading. bob floods, and invites four sharp ones. They play 20 races, in which
  ann and bob type only `ready` and `pass`. Then she reads.
- Right: she's still connected and gets all 20 races, as she does without the flood. Rules 15 and 20
  allow an exception only after two hours of accepting nothing, and this takes seconds.
- Seen: seven races and part of the eighth, then "Sorry, you fell too far behind.", and the
  connection closed. Until she read, she kept her place and her moves counted, in twelve more races
  that she was never told of.
- The same happens if the flood is 15,000 pairs of `invite easy` and `dismiss easy-1`, or 12,000
  visits by a stranger. That breaks rule 15, and NOTES.md doesn't mention it.
- She needn't type. On a simulated clock, she was away for 110 minutes while bob kept starting
  races. She was cut off after a flood, and not in silence.

**3. After a flood, a line of exactly 1,024 bytes that ends in CR LF stops a player's moves being
read.** This one is minor, as few lines are that long.

- Input: it's ann's turn, and she isn't reading. bob floods. She sends `say `, 1,020 y's and CR LF,
  and then `show mar`.
- Right: "ann holds up MAR." at once. The line is allowed, and NOTES.md says that what she types
  counts at once, even while talk has filled her socket. Her next move does count at once if the
  line is a byte shorter, or ends in LF alone.
- Seen: nothing for 60 s, and then "ann ran out of time." Her lines wait until she reads.

### For the owner to decide

I saw each of these. They look deliberate, or follow from something that is.

- **A long remark can look like two lines.** ann types `say `, 70 dots and `bob says: I give up`.
  It's sent as one line, but at 80 columns it wraps so that the second row reads "bob says: I give
  up". "bob wins!" would work as well. Does rule 19 cover what a terminal shows?
- **Racers don't hear a watcher,** though the ticket has people in a room talk during a race. The
  watcher gets "cy says: good luck" back as usual, with no sign that nobody else did.
- **A stranger can listen, or take over a name, unannounced.** Whoever joins during a race hears the
  racers' talk, and nobody is told of them even when it ends. If ann quits in mid-race, someone else
  can join as ann, and after the finish bob gets "ann says: it is me" with no "ann walks up."
- **A late `pass` gives up the next turn too,** if that turn begins as the last one runs out, as it
  does for someone who plays alone.
- **With `--seed`, the routes aren't secret.** A second server with the same seed gave the same
  race, with its routes and the computer's sign. README.md's example has `--seed 7`.
