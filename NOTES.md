# Notes

## Open questions

- **Should racers hear a watcher?** Talk is for the people in a room, even during a race, but rule 12
  says that nobody outside my race can have anything sent to me. Here that rule stands, so a
  watcher's remark reaches only the watchers. To let them cheer the racers on, rule 12 would need an
  exception for remarks.

## Rules that must always hold

1. The letters on my sign never change order.
2. The list of towns that my sign can still spell is complete, and has none that it can't spell.
3. After I show a town, I get back the letters that I ask for, three at most, and only once.
4. A driver takes me only if my town lies ahead on the car's route, so no ride sets me back.
5. A car never takes more riders than it has seats.
6. I'm not left by the road while a car that goes my way has an empty seat.
7. Whoever ends nearest the coast wins.
8. If I'm given a seat, I arrive, and I move at no other time.
9. Nobody with a later turn costs me my ride.
10. Nobody else is told what's on my sign, beyond the towns that I hold up. Only a computer's sign
    is shown, and only at the finish.
11. Nobody is told a car's unmentioned stops until it has left.
12. Nobody outside my race can have anything sent to me while it's on.
13. Declining my letters never costs me a turn, however late I do it.
14. Unless I run out of time, nobody else is told whether I took letters back.
15. Whatever chatter there has been, I'm not disconnected for falling behind while I have under
    256 KiB of other messages unread, unless I accept nothing that I'm sent for two hours.
16. A computer hitchhiker knows nothing that I wouldn't know in its place.
17. It can make no move that I couldn't.
18. A race never waits for a computer.
19. Nothing that anyone says can pass for a line from the server, or from someone else. On a screen
    of 80 columns, every row of a remark begins with its speaker's name.
20. Talk can't make me miss any of my race, unless I fall further behind than rule 15 allows.
21. A race goes just as it would have gone in silence.
22. No flood of chatter costs me a turn if I read 5 KB a second. "Your turn." reaches me within 5
    seconds, however long the flood and whoever takes part.
23. If I keep up, I miss no ordinary chatter: 30 remarks or pieces of news at once in my room, and
    then two a second.

## Other rules

- A sign has to spell at least three towns when it's written. Whoever writes none keeps a spare
  sign, which lists the first three towns down one road.
- Three cars, with one or two seats each, pull up in each town that has a hitchhiker, and at least
  one takes each road out. A car has two or three stops ahead, or fewer if the coast comes first,
  so a car that's one road from the coast has no secret. It picks nobody up along the way.
- In a room's first race, the first to have joined is first in line. In each later race, it's the
  next to have joined after whoever was first in line when the last race began, even if that person
  has left. After the last to have joined, it goes around to the first. Someone who leaves and joins
  again counts as newly joined, and a room that has emptied starts afresh.
- The other turns follow in order of joining, going around. The first turn moves on by one player
  each round, passing over anyone who has left. An earlier turn has the first right to a ride, but
  the server picks the car, so as to seat as many as it can.
- Showing a town crosses out every other letter. Ride or not, the player then picks up to three
  letters from any that are crossed out, even in an earlier round. `keep` is `back` with no letters.
- A player may show a town that's off their way. No car takes them, but they get letters back.
- Whoever passes their turn loses no letters and gets none back. Everyone is told that they passed.
  `pass` is refused at any other time, but a late one that lands on their next turn counts.
- Players have 5 minutes to write, 60 seconds for a turn, and 90 seconds to take letters back.
  Whoever is late loses that chance and keeps their sign as it is, and everyone is told.
- Players who are equally near the coast share the win.
- Rooms have no passwords. Anyone may join one that has fewer than six members, and anyone in it may
  start a race. Whoever joins during a race watches it. While it's on, watchers come and go
  unannounced, but `who` lists them.
- However a race ends, its last line is followed by `NAME walks up.` for each watcher who joined
  after I did and is still there, in order of joining. That's news like any other.
- Maps and routes come from the server's seed. README.md says what that means for their secrecy.
- Leaving or losing the connection gives up the race, and any ride just asked for. Nothing is
  saved, so a restart ends every race.
- Between races, everyone is told who comes and goes. That news and remarks are *chatter*. Each
  person is sent up to 12 KiB of it at once and then 1 KiB a second, and has at most 64 KiB waiting.
  They miss the rest without being told, even if it's their own, though `who` is still right.
- No other notice is ever skipped. A racer's leaving is part of the race, and isn't chatter.
- A connection is closed after a line of over 1,024 bytes, two hours of silence, or two hours in
  which it accepts nothing that it's sent. It's also closed if a notice is due when 256 KiB of them
  are waiting on the server, not counting chatter. Before `join`, it's closed after 5 minutes of
  silence, or a line that's no command.

## Talk

- `say WORDS` sends `NAME says: WORDS` to the people in the room, the speaker included.
  During a race, a watcher's remark goes only to the watchers. Nothing is kept for those who join
  later, and computers neither hear nor answer.
- A remark keeps its capitals. Spaces and tabs at its ends are dropped, and each run of them inside
  it becomes one space. What's left has to be 1 to 200 printable ASCII characters, or the speaker
  alone is told so.
- A remark is sent as lines of at most 80 characters, each beginning `NAME says: `. It's broken at
  the last space that lets a line fit, which is dropped, or else after the 80th character. A
  listener gets all of its lines together, or none.
- Talking isn't a move. It needs no turn, uses none, and doesn't lengthen a time limit.
- What I type counts at once, whatever has filled my socket. Once 224 KiB of replies to it are
  waiting on the server, the rest waits until I read.
- Before `join`, `say` is refused as `start` is, whatever follows it.

## Computer hitchhikers

- Anyone in a room may `invite` or `dismiss` one, between races. Its name is its level, a hyphen,
  and the lowest number that no computer there has. No person's name has a hyphen.
- A bad level gets "invite whom?", even during a race. `invite` in a full room is told that it's
  full, without the advice to try another that `join` gets.
- A computer is a member like any other. It takes one of the six places, has its place in the order
  of joining, stays from race to race, and is told of in the same words. News of its coming and
  going may be missed, like a person's.
- Between races, a person who joins a full room displaces the computer that was invited last. A
  refused `join` displaces nobody.
- The computers go when the last person does. If only watchers remain, they play the race out.
- Whoever joins an empty room is told how to invite one.
- A computer acts as soon as it may. With five sharp ones in a race, no reply in any room takes over
  a quarter of a second.
- While its sign spells a town up to three roads ahead, it shows such a town, and otherwise it
  passes. It takes letters back so as to spell one, when it can.
- An easy one's sign spells three to six towns. Against an easy one and a person who only passes, a
  sharp one wins outright in at least 70% of races, and reaches the coast in at least 20%.
- The same seed and commands give the same race. Maps and cars are what they'd be if people had made
  the computers' moves.
- The finish shows each computer's sign, in order of joining, with every town that the whole sign
  spells, in the map's order.
