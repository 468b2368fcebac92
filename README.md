# Anywhere Will Do

Anywhere Will Do is a word race for one to six hitchhikers. This program is its server, and you play
it over TCP with any line-by-line client.

You have one cardboard sign, with room for 14 letters, and you hide town names in it. They're read
from left to right by skipping letters, so `SMALRTOERNSEA` holds MAR, ALTON, TORNE, MALTON and more.
To ask for a ride you show one town, which crosses out all your other letters, and you get only
three of them back. When someone reaches the coast, or after eight rounds, whoever is nearest to it
wins. Players who are equally near share the win.

## Your first race

Build the server and start it:

    stet build
    tmp/main --listen 127.0.0.1:8080 --seed 7

The seed makes a fresh server deal the map and cars that are shown here. Leave it out to get ones
that nobody has seen before. In another terminal, connect with `nc 127.0.0.1 8080`, and type:

    join ann
    start
    write smalrtoernsea
    ready

You get a map, and then three cars pull up. Each driver mentions just one stop, and a `?` stands for
each of the others:

    Pulling up in NOWHERE, for ann:
      red coupe            1 seat   ? > MORE
      rusty tractor        2 seats  ? > ALNE > ?
      blue camper          1 seat   ? > ? > ALTON

Your sign spells ALTON, so type `show alton`. You ride the blue camper there, and you're told what's
left of your sign:

    You're in ALTON, and your sign is:
     (s) (m)  A   L  (r)  T   O  (e) (r)  N  (s) (e) (a)
      1   2   3   4   5   6   7   8   9  10  11  12  13
    Spells, down the road: nothing
    Spells, off your way: TON ALTON
    With a few letters back, it would also spell:
      TORNE    back 9 12
      MALTON   back 2

Type `back 2` to take the M back, and then `show malton` for a second ride. This sign spells no town
on this coast, so type `keep` to take no letters back, and `pass` in each of the last six rounds:

    == Finish ==
    Nearest the coast:
      ann          MALTON   15 miles to go
    ann wins!
    To race again, type: start

## How a race goes

1. Everyone has 5 minutes to `write` a sign that spells at least three towns, and to type `ready`.
2. In each round, cars pull up wherever a hitchhiker is standing. In turn, everyone has 60 seconds
   to `show` a town or to `pass`. A pass costs no letters, and earns none back.
3. The server matches riders to cars, so as to seat as many as it can. You ride if a car beside you
   has your town ahead on its route and a seat for you. An earlier turn has the first right to ride.
4. If you showed a town, you have 90 seconds to take `back` up to three crossed-out letters, whether
   or not you got a ride. They may be from any round, and `keep` takes none.

**A car goes three towns at most.** "Down the road" lists farther towns too, and showing one of
those costs you letters and gets you no ride.

During a race, `sign`, `map`, `cars` and `who` show how things stand. At any time, `help` lists the
commands and `quit` leaves.

## Playing with friends

Everyone who types `join NAME` meets in the same room. Friends who want a room of their own each
type `join NAME ROOM`, with the same room. Once everyone is there, anyone may type `start`. Whoever
joins during a race watches it, and is in the next one.

Type `say WORDS` to talk to the people in your room, between races or during one. A remark has up to
200 plain letters, digits or punctuation marks, and you get it too:

    ann says: Ready when YOU are!

A long remark comes as several lines of at most 80 characters, each beginning with the speaker's
name, though a narrower terminal may still wrap them. Talking needs no turn, uses none, and doesn't
stop the clock. If you're watching a race, you hear the racers, but until it's over only the other
watchers hear you.

## Playing with computers

Between races, type `invite easy` or `invite sharp` to add a computer hitchhiker, and `dismiss NAME`
to send one away. They play by your rules, know only what you'd know, and never keep you waiting.
They go when the last person does.

An easy one hides three nearby towns in its sign, and doesn't look ahead. A sharp one plans a chain
of towns to the coast, and weighs each round's cars. The finish shows their signs, so you can see
how it's done. After the race above, type `invite sharp`, `start` and `ready`, and then `pass` three
times:

    sharp-1's sign was SLMARLSTONE: ARN MALT MARL SLATE ALTON MARNE SALON MALTON ALSTONE

In 1,000 races on different maps, against an easy one and a person who only passes, a sharp one won
outright in 99.8% and reached the coast in 97.8%. With ten rooms of five sharp ones all racing flat
out, the slowest reply took under 10 ms. test/computer_skill_and_speed.stet measures all three.

## Floods and slow connections

*Chatter* is remarks, and news of people and computers who come and go between races. If you keep
up, you miss none while it's ordinary, which is 30 remarks or pieces of news at once, and then two a
second. In a flood you miss some however fast you read, even of your own, since you're sent at most
12 KiB at once and then 1 KiB a second. So if you read 5 KB a second, no flood keeps "Your turn."
from you for more than 5 seconds.

If you read too slowly, your connection fills up, and then messages queue on the server. Whatever
chatter there has been, you aren't disconnected for falling behind while you have under 256 KiB of
other messages unread, which is about 30 races of six. Once that much is queued on the server, the
next such message disconnects you. So do two hours of silence, or two hours of accepting nothing
that you're sent.

## What's proved

The proofs cover a race, its room and each player's queue. `stet prove` checks them.

**Signs**

- Once the signs are written, their letters and their order never change.
- A move changes only your own sign, and only as you asked. Showing a town crosses out every other
  letter, and taking letters back restores just those that you name.
- On your turn, you can show any town that your sign spells. Unless the race ends, that earns one
  chance to take back any three crossed-out letters, or fewer. No letter comes back otherwise.
- Taking letters back, even none, is refused at any other time, so doing it late can't cost a turn.
  A pass is accepted only on your turn.
- Between them, the two "Spells" lists have every town that your sign spells, and no other.
- There's a hint for every town down the road that three letters or fewer would bring back. Each
  hint works, and uses as few letters as possible.

**Rides**

- People move only when the cars leave, after the round's last turn. Whoever has a seat arrives in
  the town that they showed, everyone else stays put, and nobody ends up farther from the coast.
- You're seated only in a car that's beside you and has your town ahead, and no car takes more
  riders than it has seats.
- You're left behind only if no such car has an empty seat, and every way of seating you would cost
  someone with an earlier turn their ride.
- The winners are exactly those with the fewest miles to go.

**Secrets,** which are other players' signs and the stops that drivers haven't mentioned

- The replies to `sign`, `map`, `cars` and `who` don't depend on the secrets, even for a watcher.
  Nor does whether or why a move is refused.
- What you're told of an event depends only on that event and on what you may already see. Once the
  race is over, it may also show the computers' signs.
- Your choice of letters to take back, even none, is reported to you alone.

**Talk and watchers**

- Each line of a remark has at most 80 characters: the speaker's name, " says: ", and then only
  printable ASCII.
- A remark is addressed to exactly the room's people, less the racers if the speaker is watching. It
  changes nothing about the room or its race, and nothing is queued for anyone in another room.
- During a race, nothing else that a watcher does causes a message to anyone else.

**Computers**

- A computer's moves don't depend on the secrets, and a race is never left waiting for one. The
  race can't tell it from a person, so all that's proved of signs and rides holds for it too.
- It shows a town that its sign spells up to three roads ahead, and passes only if there's none.
- Computers are invited and dismissed only between races. A `join` never displaces a person, and
  displaces nobody if it's refused or a race is on.

**Slow readers**

- Your queue cuts you off only once it holds 256 KiB of messages that aren't chatter. Remarks never
  count toward that, and nor do other people's comings and goings between races, or computers'.
- It holds at most 64 KiB of chatter. Once it has 256 KiB of other messages, it takes no more of
  those but the line that says you've fallen too far behind.

## What's only tested

Reading commands, handing each move to the race, putting things into words and delivering them are
only tested, by `stet test --scripts`. So are these:

- **The race.** The proofs would allow one that stalls, so tests show that it moves on. They also
  cover the order of turns, when it ends, time limits, the other rules of rooms, and players who act
  at the same time.
- **Signs.** Tests cover which towns are down the road, that `show TOWN` keeps the leftmost letters
  that spell it, and that `keep` takes none back.
- **Rides.** Tests show that as many ride as can, that routes follow the roads, and that drivers
  state their true seats and one true stop.
- **Secrets.** To show that the events themselves give nothing away, as by whose turn comes next, a
  test plays each step of a race again with other secrets.
- **Talk and watchers.** Tests cover that a fair remark is accepted and keeps its words, where it's
  broken, that its lines come together or not at all, that a name is only letters and digits, and
  that watchers are announced at the finish.
- **Computers.** Tests show that one always finds a move that's accepted, takes the right letters
  back, and leaves the race as it would be if people had made its moves. They also cover its name,
  which one is displaced, and that they go with the last person. That an easy sign spells three to
  six towns is checked each time one is written, and a test shows that every map has such a sign.
- **Slow readers.** Tests show that your turn reaches you within 5 seconds in a flood, that you miss
  no ordinary chatter if you keep up, that the news of watchers counts as chatter, that nothing but
  chatter is skipped, and that your moves are still read while your connection is full.

Some secrets can be worked out. The random numbers aren't cryptographic, and whoever knows the seed
can find the routes. A computer's sign follows from its name and the map, so whoever has this code
can find that too. Nothing checks whether the time that a reply takes gives a secret away.
