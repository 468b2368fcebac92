# Anywhere Will Do

A word race for one to six hitchhikers, played over TCP with any line-by-line client.

You have one cardboard sign, with room for 14 letters. Hide as many towns in it as you can:
`SMALRTOERNSEA` holds MAR, ALTON, TORNE, MALTON and more. Each round, cars pull up, and each driver
mentions just one stop. In turn, everyone may show one town, which crosses out all their other
letters. The server matches riders to cars, and you get only three letters back. When someone
reaches the coast, or after eight rounds, whoever is nearest to it wins.

## Playing

    stet build
    tmp/main --listen 127.0.0.1:8080 --seed 7

Leave out `--seed` for maps and cars that nobody has seen before. Each player connects, as with
`nc 127.0.0.1 8080`, and `help` lists the commands. To try it alone, type:

    join ann
    start
    write smalrtoernsea
    ready
    show alton

Among what you'll see:

    Pulling up in NOWHERE, for ann:
      red coupe            1 seat   ? > MORE
      rusty tractor        2 seats  ? > ALNE > ?
      blue camper          1 seat   ? > ? > ALTON

    ann rides the blue camper to ALTON.

    You're in ALTON, and your sign is:
     (s) (m)  A   L  (r)  T   O  (e) (r)  N  (s) (e) (a)
      1   2   3   4   5   6   7   8   9  10  11  12  13
    Spells, down the road: nothing
    Spells, off your way: TON ALTON
    With a few letters back, it would also spell:
      TORNE    back 9 12
      MALTON   back 2

Friends who want a race of their own each type `join NAME ROOM`, with the same room.

## What's proved

- Once the signs are written, no move changes a sign's letters or their order.
- The list of towns that a sign can spell has every town that can be read from its uncrossed
  letters, left to right, and no other. Printing that list is only tested.
- When the cars leave, a hitchhiker moves only if a car beside them has their town among its stops
  ahead. No car is given more riders than seats, and nobody is refused while a car beside them that
  goes their way has an empty seat. That people move at no other time, and that everyone who is
  given a seat arrives, is only tested.
- Nobody ever ends up farther from the coast.
- Taking letters back restores three at most. That it happens once per request is only tested.
- The winners are exactly those with the fewest miles to go. Announcing them is only tested.

Also only tested: that routes follow the roads, that drivers mention one true stop, that earlier
turns are seated first and as many ride as can, turn order, time limits, hints, rooms, and players
acting at the same time.
