# Anywhere Will Do

A word race for one to six hitchhikers, played over TCP with any line-by-line client.

You have one cardboard sign, with room for 14 letters. Hide as many towns in it as you can:
`SMALRTOERNSEA` holds MAR, ALTON, TORNE, MALTON and more. Each round, cars pull up, and each driver
mentions just one stop. In turn, everyone may show one town, which crosses out all their other
letters. The server matches riders to cars, and you get only three letters back. When someone
reaches the coast, or after eight rounds, whoever is nearest to it wins.

## Playing

    stet build
    tmp/main --listen 127.0.0.1:8080 --seed 7

Leave out `--seed` for maps and cars that nobody has seen before. Each player connects, as with
`nc 127.0.0.1 8080`, and `help` lists the commands. To try it alone, type:

    join ann
    start
    write smalrtoernsea
    ready
    show alton

Among what you'll see:

    Pulling up in NOWHERE, for ann:
      red coupe            1 seat   ? > MORE
      rusty tractor        2 seats  ? > ALNE > ?
      blue camper          1 seat   ? > ? > ALTON

    ann rides the blue camper to ALTON.

    You're in ALTON, and your sign is:
     (s) (m)  A   L  (r)  T   O  (e) (r)  N  (s) (e) (a)
      1   2   3   4   5   6   7   8   9  10  11  12  13
    Spells, down the road: nothing
    Spells, off your way: TON ALTON
    With a few letters back, it would also spell:
      TORNE    back 9 12
      MALTON   back 2

Type `back 2` to take the M back, or `keep` to take nothing.

Friends who want a race of their own each type `join NAME ROOM`, with the same room.

## Talking

Type `say WORDS` to talk to the people in your room, between races or during one. A remark has up
to 200 plain letters, digits or punctuation marks, and you get it too:

    ann says: Ready when YOU are!

A long one comes as several lines of at most 80 characters, each beginning with the speaker's name.
A terminal that's narrower than 80 columns may still wrap them.

Talking needs no turn, uses none, and doesn't stop the clock. If you're watching a race, you hear
the racers, but until it's over only the other watchers hear you. When it ends, those who were there
before you are told that you've walked up.

## Floods and slow connections

*Chatter* is remarks, and news of people and computers who come and go between races. If you keep
up, you miss none while it's ordinary: 30 remarks or pieces of news at once, and then two a second.
In a flood you miss some however fast you read, even of your own, since you're sent at most 12 KiB
at once and then 1 KiB a second. So if you read 5 KB a second, no flood keeps "Your turn." from you
for more than 5 seconds.

Whatever chatter there has been, you aren't disconnected for falling behind while you have **under
256 KiB** of other messages unread, which is about 30 races of six. You are after two hours of
silence, or two hours of accepting nothing that you're sent.

## Computer hitchhikers

For company, type `invite easy` or `invite sharp` between races, and `dismiss NAME` to send one
away. They play by your rules, know only what you'd know, and never keep you waiting. The finish
shows their signs, so you can see how it's done:

    sharp-2's sign was MSALTORERN: MAR ALE MALT SALT STORE SOREN SALON MALEN MALTON SALTERN

An easy one hides three nearby towns in its sign, and doesn't look ahead. A sharp one plans a chain
of towns to the coast, and weighs each round's cars. In 1,000 races on different maps, between one
of each and a person who only passes, the sharp one **won outright in 99.8%** and **reached the
coast in 97.8%**. With ten rooms of five sharp ones all racing flat out, the slowest reply took
about 7 ms. test/computer_skill_and_speed.stet measures all three on the built server.

## What's proved

The proofs are about a race, its room and the messages that are queued for each player. Reading
commands, handing each move to the race, putting things into words and delivering them are only
tested.

**Signs**

- Once the signs are written, no move changes a sign's letters or their order.
- A move changes only your own sign, and only as you asked. Showing a town crosses out every other
  letter. Taking letters back restores just those, which are three at most.
- Each town that you show earns one chance to take letters back, unless the race ends. No letter
  comes back at any other time.
- On your turn, you can show any town that your sign spells. When letters are due, you can take back
  any that are crossed out, up to three.
- Taking letters back, even none, is refused at any other time, so doing it late can't cost a turn.
  A pass is accepted only on your turn.
- The two "Spells" lists have between them every town that can be read from your uncrossed letters,
  left to right, and no other.
- There's a hint for every town down the road that three letters or fewer would bring back. Each
  can be followed, works, and uses as few letters as possible.

Only tested: which towns are down the road, that `show TOWN` keeps the leftmost letters that spell
it, and that `keep` takes no letters back.

**Rides**

- People move only when the cars leave, after the round's last turn. Everyone who is given a seat
  arrives in the town that they showed, and everyone else stays put.
- A seat is only given in a car that's beside the rider and has their town among its stops ahead.
  No car is given more riders than seats, and nobody is refused while a car beside them that goes
  their way has an empty seat.
- An earlier turn has the first right to a ride: you're left behind only if every way of seating
  you would cost someone with an earlier turn their ride.
- Nobody ever ends up farther from the coast.
- The winners are exactly those with the fewest miles to go.

Only tested: that as many ride as can, that routes follow the roads, and that drivers state their
true seats and one true stop.

**Talk and watchers**

- Each line of a remark has at most 80 characters: the speaker's name, " says: ", and then only
  printable ASCII.
- A remark is addressed to exactly the room's people, less the racers if the speaker is watching.
  Nothing is queued for anyone in another room.
- Talking changes nothing about a room or its race, including whose turn it is and when it ends.
- While a race is on, nothing that a watcher does, whether joining, leaving or typing, causes a
  message to anyone else, except that their remarks reach other watchers.

Only tested: that a fair remark is accepted and keeps its words, where it's broken, that its lines
come together or not at all, that a name is only letters and digits, and that watchers are announced
at the finish.

**Slow readers**

If you read too slowly, your network connection fills up, and then messages queue on the server.

- Your queue cuts you off only once it holds 256 KiB of messages that aren't chatter.
- Remarks never count toward that, and nor do other people's arrivals, departures, invitations and
  dismissals between races.
- Your queue holds at most 64 KiB of chatter. Once it has 256 KiB of other messages, it takes no
  more of those but the line that says you've fallen too far behind.

Only tested: that your turn reaches you within 5 seconds in a flood, that someone who keeps up
misses no ordinary chatter, that the news of watchers at a finish counts as chatter, that nothing
but chatter is skipped, and that your moves are still read while your connection is full.

**Computers**

- The moves that a computer chooses are the same whatever is on anyone else's sign, and whatever
  stops the drivers haven't mentioned.
- No command, arrival, departure or time limit leaves a race waiting for a computer.
- On its turn, it chooses a town that its sign spells up to three roads ahead, and passes only if
  there's none.
- Computers are invited and dismissed only between races. A `join` never displaces a person, and
  displaces nobody if it's refused or a race is on.

A computer's moves go through the same code as a person's, which can't tell them apart, so all
that's proved of signs and rides holds for it too. That an easy sign spells three to six towns is
checked each time that one is written, and a test shows that every map has such a sign.

Only tested: that a computer always comes up with a move that's accepted, that it takes the right
letters back, and that the race is what it would be if people had made its moves. So are its name,
which one is displaced, and that the computers go with the last person.

**Secrets**

The secrets are other players' signs, and the stops that drivers haven't mentioned.

- The replies to `sign`, `map`, `cars` and `who` don't depend on the secrets, and nor does whether
  or why a move is refused. That holds for watchers too.
- When something happens in a race, the words that you're sent depend only on what happened and on
  what you may already see. Once the race is over, they may also show the computers' signs.
- Your choice of letters to take back, even none, is reported to you alone.

That what happens gives nothing away, as by whose turn comes next, is only tested, by playing each
step of a race again with other secrets. Nothing checks how long a reply takes. The random numbers
aren't cryptographic, and whoever knows the seed can work out the routes. A computer's sign follows
from its name and the map, so whoever has this code can work that out too.

**Everything else**

The proofs would allow a race that stalls, so it's only tested that the cars do leave and the race
moves on. Also only tested: the order of turns, when a race ends, time limits, the other rules of
rooms, and players acting at the same time.
