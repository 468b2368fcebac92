# Reviews

## 2027-01-08, at 781ed8c, after `say` was added

Tried on the built server, with no fault found:

- 1,000 races of one to six, with computers, talk, ties and people leaving, against a separate
  referee for signs, town lists, hints, routes, seats, the right to a ride and the winners.
- Odd bytes and line endings in `say`, lines around 1,024 bytes, commands before `join`, a client
  that stops sending, twenty joins at once, 6,000 players, and a restart in mid-race.
- Pastes of up to 200,000 remarks, of which readers who kept up missed none. With 50 clients talking
  or racing flat out, the slowest reply in another room took 28 ms.
- Talking during a turn, which still ended at 60 seconds. On a simulated clock, a line left half
  typed for 100 minutes, and two hours of silence while someone else talks.

### Bugs

I found none in the rules of the race. All three need a flood, and a player who reads slowly or not
at all. NOTES.md admits the first two for talk, but they break rules that it says must always hold.
Below, the seed is 7, ann and bob are in one room, and a *flood* is bob sending `say` with 200 x's
2,500 times, which takes 0.1 s.

**1. A flood of talk costs a slow reader their turn.**

- Input: ann reads steadily at 5 KB/s. bob types `start`, and ann types `write smalrtoernsea` and
  `ready`. bob floods, and types `ready`. ann shows a town as soon as she sees "Your turn."
- Right: she gets her turn, as she does in silence, where the prompt takes 0.1 s. By rules 20 and
  21, talk can't make her miss any of her race, or change how it goes.
- Seen: "ann ran out of time." Her prompt came after 95 s, behind 474 KB. 1,500 remarks were enough
  too. At 7 KB/s she lost 55 of her 60 seconds, and at 50 KB/s she lost 9.

**2. Talk, or coming and going, gets someone disconnected well within two hours.**

- Input: ann stops reading. bob floods, and invites four sharp ones. They play 20 races, in which
  ann and bob type only `ready` and `pass`. Then she reads.
- Right: she's still connected and gets all 20 races, as she does without the flood. Rules 15 and 20
  allow an exception only after two hours of accepting nothing, and this takes seconds.
- Seen: seven races and part of the eighth, then "Sorry, you fell too far behind.", and the
  connection closed. Until she read, she kept her place and her moves counted, in twelve more races
  that she was never told of.
- The same happens if the flood is 15,000 pairs of `invite easy` and `dismiss easy-1`, or 12,000
  visits by a stranger. That breaks rule 15, and NOTES.md doesn't mention it.
- She needn't type. On a simulated clock, she was away for 110 minutes while bob kept starting
  races. She was cut off after a flood, and not in silence.

**3. After a flood, a line of exactly 1,024 bytes that ends in CR LF stops a player's moves being
read.** This one is minor, as few lines are that long.

- Input: it's ann's turn, and she isn't reading. bob floods. She sends `say `, 1,020 y's and CR LF,
  and then `show mar`.
- Right: "ann holds up MAR." at once. The line is allowed, and NOTES.md says that what she types
  counts at once, even while talk has filled her socket. Her next move does count at once if the
  line is a byte shorter, or ends in LF alone.
- Seen: nothing for 60 s, and then "ann ran out of time." Her lines wait until she reads.

### For the owner to decide

I saw each of these. They look deliberate, or follow from something that is.

- **A long remark can look like two lines.** ann types `say `, 70 dots and `bob says: I give up`.
  It's sent as one line, but at 80 columns it wraps so that the second row reads "bob says: I give
  up". "bob wins!" would work as well. Does rule 19 cover what a terminal shows?
- **Racers don't hear a watcher,** though the ticket has people in a room talk during a race. The
  watcher gets "cy says: good luck" back as usual, with no sign that nobody else did.
- **A stranger can listen, or take over a name, unannounced.** Whoever joins during a race hears the
  racers' talk, and nobody is told of them even when it ends. If ann quits in mid-race, someone else
  can join as ann, and after the finish bob gets "ann says: it is me" with no "ann walks up."
- **A late `pass` gives up the next turn too,** if that turn begins as the last one runs out, as it
  does for someone who plays alone.
- **With `--seed`, the routes aren't secret.** A second server with the same seed gave the same
  race, with its routes and the computer's sign. README.md's example has `--seed 7`.

## 2027-01-08, at ebd1a93, a second look at the same code

I found no new bug. The code hasn't changed, so the three above are still open, and I didn't try
them again. Tried on the built server, with no fault found:

- 16,000 races with two to five computers, against a separate referee for the signs at the finish,
  the towns that they showed, and whether a pass was forced. Against an easy one and a person who
  only passes, a sharp one won 99.8% of 4,000 races and reached the coast in 98.0%, much as
  README.md says.
- 14,935 rooms of five sharp ones, all getting ready, running out of time and leaving together. The
  server took 344 MB, every turn ended within 64 s, and the slowest reply in another room took
  0.24 s. Memory didn't grow over 40,000 later visits to new rooms.
- A full server, which turned newcomers away and kept its players, even one in mid-line.
- One client pasting 20,000 whole races, or millions of blank lines, which delayed nobody. Five
  people pasting remarks at once, of which readers who kept up missed none.
- 20,000 connections by twelve clients at once, sharing seven names and three rooms, typing random
  commands, and ending with a reset, an overlong line, `quit` or a close. Nothing panicked, and no
  name stayed taken.
- Odd white space around a command, odd letters and numbers in `write`, `show` and `back`, lines that
  look like HTTP or TLS, odd options, and a port in use.
- Leaving with a ride asked for and rejoining under the same name, and a move sent in time to a
  server that was paused until after the deadline. The move counted.

Not tried: whether the time that a reply takes gives a secret away, or whether the routes can be
worked out without the seed.

### For the owner to decide

I saw each of these. They look deliberate, or follow from something that is.

- **One silent player makes a race take 13 minutes, and can't be removed.** ann and bob join, and
  ann types nothing more. bob starts a race and answers each prompt at once. It took 781 s, and ann
  was still there for the next. A second `join ann` is refused, so if her link has died unnoticed,
  she can't have her name back until the two hours are up. Should someone who keeps running out of
  time be dropped?
- **A passer-by can undo a room's setup.** ann invites five sharp ones. A stranger joins, dismisses
  the four that are left, types `start` and quits. ann is now racing alone, and `invite` is refused
  until she has played that race out or left. Six silent connections also fill the default room, so
  that README.md's `join ann` is refused.
- **A computer's sign can be worked out from the map, even without `--seed`.** README.md admits it.
  From the printed map and the name sharp-1 alone, a copy of the code gave MSALTENLMORE, which was
  the sign at the finish. So a player can know a computer's sign, or write it as their own.
- **Computers often have the same sign.** At least two did in 74% of races with five sharp ones,
  44% with three sharp and two easy, and 83% with five easy ones.
- **"Down the road" includes towns that no car can reach yet.** With seed 7 and `smalrtoernsea`, ann
  is in NOWHERE and is offered MALTON, five roads on. Showing it costs her the round and seven
  letters, and the hints then offer TORNE and MALEN, four roads on. The cars' lists show how many
  stops each has, but neither `help` nor README.md says that three is always the most.
