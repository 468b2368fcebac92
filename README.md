# Anywhere Will Do

A word race for one to six hitchhikers, played over TCP with any line-by-line client.

You have one cardboard sign, with room for 14 letters. Hide as many towns in it as you can:
`SMALRTOERNSEA` holds MAR, ALTON, TORNE, MALTON and more. Each round, cars pull up, and each driver
mentions just one stop. In turn, everyone may show one town, which crosses out all their other
letters. The server matches riders to cars, and you get only three letters back. When someone
reaches the coast, or after eight rounds, whoever is nearest to it wins.

## Playing

    stet build
    tmp/main --listen 127.0.0.1:8080 --seed 7

Leave out `--seed` for maps and cars that nobody has seen before. Each player connects, as with
`nc 127.0.0.1 8080`, and `help` lists the commands. To try it alone, type:

    join ann
    start
    write smalrtoernsea
    ready
    show alton

Among what you'll see:

    Pulling up in NOWHERE, for ann:
      red coupe            1 seat   ? > MORE
      rusty tractor        2 seats  ? > ALNE > ?
      blue camper          1 seat   ? > ? > ALTON

    ann rides the blue camper to ALTON.

    You're in ALTON, and your sign is:
     (s) (m)  A   L  (r)  T   O  (e) (r)  N  (s) (e) (a)
      1   2   3   4   5   6   7   8   9  10  11  12  13
    Spells, down the road: nothing
    Spells, off your way: TON ALTON
    With a few letters back, it would also spell:
      TORNE    back 9 12
      MALTON   back 2

Type `back 2` to take the M back, or `keep` to take nothing.

Friends who want a race of their own each type `join NAME ROOM`, with the same room.

## Talking

Type `say WORDS` to talk to the people in your room, between races or during one. A remark has up
to 200 plain letters, digits or punctuation marks, and you get it too:

    ann says: Ready when YOU are!

Talking needs no turn, uses none, and doesn't stop the clock. If you're watching a race, you hear
the racers, but until it's over only the other watchers hear you.

## Computer hitchhikers

For company, type `invite easy` or `invite sharp` between races, and `dismiss NAME` to send one
away. They play by your rules, know only what you'd know, and never keep you waiting. The finish
shows their signs, so you can see how it's done:

    sharp-2's sign was MSALTORERN: MAR ALE MALT SALT STORE SOREN SALON MALEN MALTON SALTERN

An easy one hides three nearby towns in its sign, and doesn't look ahead. A sharp one plans a chain
of towns to the coast, and weighs each round's cars. In 1,000 races on different maps, between one
of each and a person who only passes, the sharp one **won outright in 99.8%** and **reached the
coast in 97.8%**. With ten rooms of five sharp ones all racing flat out, the slowest reply took
about 7 ms. test/computers.stet measures all three on the built server.

## What's proved

The proofs are about a race, its room and what's waiting to be sent. Reading commands, putting
things into words and sending them to the right connection are only tested.

**Signs**

- Once the signs are written, no move changes a sign's letters or their order.
- A move changes only the player's own sign, and only as they asked. Showing a town crosses out
  every other letter. Taking letters back restores just those, which are three at most.
- Each request earns one chance to take letters back, unless the race ends, and no letter comes back
  at any other time. A fair request, for a ride or for letters, is never refused.
- Taking letters back, even none, is refused at any other time, so doing it late can't cost a turn.
  A pass is accepted only on the player's turn to ask. That `keep` means taking none is only tested.
- The two lists of towns have between them every town that can be read from a sign's uncrossed
  letters, left to right, and no other.
- There's a hint for every town down the road that three letters or fewer would bring back. Each
  can be followed, works, and uses as few letters as possible.

Which towns are down the road is only tested, as is that `show TOWN` keeps the leftmost letters that
spell it. So is printing the sign, the lists and the hints, which are compared with brute force for
random signs in every town, and through whole races.

**Rides**

- People move only when the cars leave, after the round's last turn. Everyone who is given a seat
  arrives in the town that they showed, and everyone else stays put.
- A seat is only given in a car that's beside the rider and has their town among its stops ahead.
  No car is given more riders than seats, and nobody is refused while a car beside them that goes
  their way has an empty seat.
- An earlier turn has the first right to a ride: you're left behind only if every way of seating
  you would cost someone with an earlier turn their ride. That as many ride as can is only tested.
- Nobody ever ends up farther from the coast.
- The winners are exactly those with the fewest miles to go. Announcing them is only tested.

**Watchers and visitors**

- While a race is on, nothing that a watcher does, whether joining, leaving or typing, causes a
  message to anyone else, except that their remarks reach other watchers.
- Joining a room, leaving it when not in a race, and inviting or dismissing a computer use up none
  of the 64 KiB by which anyone else may fall behind before they're disconnected.
- The notices that are queued for one person never exceed 128 KiB and one short line.

It's only tested that someone who keeps up hears of every visit, that a racer misses nothing, and
that a player whose socket is full of such news has two hours to start reading again.

**Talk**

- A remark is passed on as one line, which starts with the speaker's name and " says: ", and goes on
  in printable ASCII alone.
- It's addressed to exactly the people in the room, less the racers if the speaker is watching.
  Nothing is added to what's waiting for anyone in another room.
- Talking changes nothing about a room or its race, including whose turn it is and when it ends.
- Remarks use up none of the 64 KiB by which anyone may fall behind before they're disconnected.

It's only tested that a fair remark is accepted, how it's tidied, that a name is only letters and
digits, and that a player's moves are still read while talk has filled their socket. A flood of talk
can delay what a slow reader is sent, and leave less room on the network for it (see NOTES.md).

**Computers**

- The moves that a computer chooses are the same whatever is on anyone else's sign, and whatever
  stops the drivers haven't mentioned.
- No command, arrival, departure or time limit leaves a race waiting for a computer.
- On its turn, it chooses a town that its sign spells up to three roads ahead, and passes only if
  there's none.
- Computers are invited and dismissed only between races. A `join` never displaces a person, and
  displaces nobody if it's refused or a race is on.

A computer's moves go through the same code as a person's, which can't tell them apart, so all
that's proved of signs and rides holds for it too. That an easy sign spells three to six towns is
checked each time that one is written, and a test shows that every map has such a sign.

It's only tested that a computer always comes up with a move that's accepted, that it takes the
right letters back, and that maps, cars and notices are what they'd be if people had made its moves.
So are its name, which one is displaced, and that the computers go with the last person.

**Secrets**

- A person's view of a race is the same whatever is on other people's signs, and whatever stops the
  drivers haven't mentioned. That holds for watchers too.
- The replies to `sign`, `map`, `cars` and `who` don't depend on those secrets, and nor does whether
  or why a move is refused.
- Each notice of an event is worded from that event and from its reader's view alone, except that
  once the race is over, it may use the computers' signs. It never uses another person's.
- Taking letters back is the same event however many are taken, even none, and nobody else is told
  of that event.

That the events themselves, such as whose turn comes next, give nothing away is only tested, by
playing each step of a race again with other secrets. Nothing checks how long a reply takes. The
random numbers aren't cryptographic, and whoever knows the seed can work out the routes. A
computer's sign follows from its name and the map, so whoever has this code can work that out too.

The proofs would allow a race that stalls, so it's only tested that the cars do leave and the race
moves on. Also only tested: that routes follow the roads, that drivers state their true seats and
one true stop, the order of turns, when a race ends, time limits, the other rules of rooms, and
players acting at the same time.
