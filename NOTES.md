# Notes

These are the rules that must always hold, and then the others that neither SPEC.md nor README.md
gives. *Chatter* is remarks, and news of who comes and goes between races.

## Rules that must always hold

1. The letters on my sign never change order.
2. The list of towns that my sign can still spell is complete, and has none that it can't spell.
3. After I show a town, I get back the letters that I ask for, three at most, and only once.
   Declining them never costs me a turn, however late I do it.
4. A driver takes me only if my town lies ahead on the car's route, so no ride sets me back.
5. A car never takes more riders than it has seats.
6. I'm not left by the road while a car that goes my way has an empty seat, and nobody with a later
   turn costs me my ride.
7. If I'm given a seat, I arrive, and I move at no other time.
8. Whoever ends nearest the coast wins.
9. Nobody else is told what's on my sign, beyond the towns that I hold up. Unless I run out of time,
   they aren't told whether I took letters back. Only a computer's sign is shown, and only at the
   finish.
10. Nobody is told a car's unmentioned stops until it has left.
11. Nobody outside my race can have anything sent to me while it's on. So racers don't hear a
    watcher, and aren't told when one comes or goes.
12. A computer hitchhiker knows nothing that I wouldn't know in its place, and can make no move that
    I couldn't.
13. A race never waits for a computer.
14. Nothing that anyone says can pass for a line from the server, or from someone else. On a screen
    of 80 columns, every row of a remark begins with its speaker's name.
15. A race goes just as it would have gone in silence.
16. No amount of chatter, from anyone, costs me any of my race. Every other message reaches me, and
    if I read 5 KB a second, "Your turn." does so within 5 seconds. I'm not disconnected for falling
    behind while I have under 256 KiB of those other messages unread, unless I accept nothing that
    I'm sent for two hours.
17. If I keep up, I miss no ordinary chatter: 30 remarks or pieces of news at once in my room, and
    then two a second.

## Other rules

### Signs and cars

- Whoever writes no sign keeps a spare one, which lists the first three towns down one road.
- Three cars, with one or two seats each, pull up in each town that has a hitchhiker, and at least
  one takes each road out. A car has at least two stops ahead, unless the coast comes first, so a
  car that's one road from the coast has no secret. It picks nobody up along the way.
- A player may show a town that's off their way. No car takes them, but they get letters back.
- The same seed and commands give the same race.

### Turns

- In a room's first race, the first to have joined is first in line. In each later race, it's the
  next to have joined after whoever was first in line when the last race began, even if that person
  has left. After the last to have joined, it goes around to the first. Someone who leaves and joins
  again counts as newly joined, and a room that has emptied starts afresh.
- The other turns follow in order of joining, going around. The first turn moves on by one player
  each round, passing over anyone who has left.
- Everyone is told when a player passes or runs out of time. Whoever is late loses that chance and
  keeps their sign as it is. A late `pass` that lands on their next turn gives that one up too.

### Rooms and watchers

- Rooms have no passwords. Anyone may join one that has fewer than six members, and anyone in it may
  invite or dismiss a computer.
- `who` lists the watchers. However a race ends, its last line is followed by `NAME walks up.` for
  each watcher who joined after I did and is still there, in order of joining.
- Leaving or losing the connection gives up the race, and any ride just asked for. Nothing is
  saved, so a restart ends every race.

### Chatter

- Between races, everyone is told who comes and goes. A racer's leaving is part of the race, and
  isn't chatter. Whoever misses some chatter isn't told so, but `who` is still right.
- A remark keeps its capitals. Spaces and tabs at its ends are dropped, and each run of them inside
  it becomes one space. If what's left isn't 1 to 200 printable ASCII characters, the speaker alone
  is told so.
- A long remark is broken at the last space that lets a line fit, which is dropped, or else after
  the line's 80th character.
- No remark is kept for those who join later, and computers neither hear nor answer.

### Connections

- A line of over 1,024 bytes closes a connection. Before `join`, so does a line that's no command,
  or 5 minutes of silence, and `say` is refused as `start` is, whatever follows it.
- What I type counts at once, whatever has filled my socket. Once 224 KiB of replies to it are
  waiting on the server, the rest waits until I read.

### Computer hitchhikers

- A computer's name is its level, a hyphen, and the lowest number that no computer there has. No
  person's name has a hyphen.
- It's a member like any other. It takes one of the six places, has its place in the order of
  joining, stays from race to race, and is told of in the same words.
- Whoever joins an empty room is told how to invite one. A bad level gets "invite whom?", even
  during a race, and `invite` in a full room isn't advised to try another, as `join` is.
- Between races, a person who joins a full room displaces the computer that was invited last.
- If the only people left are watchers, the computers play the race out.
- A computer acts as soon as it may. With five sharp ones in a race, no reply in any room takes over
  a quarter of a second.
- When it can, it takes letters back so as to spell a town up to three roads ahead.
- Against an easy one and a person who only passes, a sharp one wins outright in at least 70% of
  races, and reaches the coast in at least 20%.
- The finish shows each computer's sign, in order of joining, with every town that the whole sign
  spells, in the map's order.
