# Notes

## Open questions

- **Which letters come back?** The spec says "only a few". Here the player picks up to three after
  each request, whether or not a car took them. Any crossed-out letter will do, even one from an
  earlier round, so that one bad trade doesn't end a player's race.
- **Must the town be all that's left showing on the sign?** Here it must, so showing a town crosses
  out every other letter.
- **Is it a secret that someone took no letters back?** Here it isn't. Everyone is told who passes
  or runs out of time, but not which letters anyone takes back, or how many. After a pass, the
  others know that the sign shows just the town that was held up.
- **Should `pass` mean two things?** Here it does. Someone who declines their letters just after the
  time runs out gives up their next turn instead, if it's the first. A word such as `keep` for
  declining letters would prevent that.
- **Who should ask first in round 1?** Here it's whoever joined the room first, in every race. In
  6,000 races among six equal bots, the first to join won or shared 24%, and the last 20%. It could
  be drawn at random, or move on with each race.
- **Should a room be private?** Here anyone who knows its name can fill it or start its race.
  Between races they can also come and go so often that a slow reader is disconnected. A password
  would prevent that.
- **Must the routes be safe from a determined cheat?** Here they come from a 64-bit seed and a
  generator that isn't cryptographic. With `--seed`, anyone who guesses it can read them off their
  own copy of the server. The alternative is the system's random numbers when there's no `--seed`.

## Rules that must always hold

1. The letters on my sign never change order.
2. The list of towns that my sign can still spell is complete, and has none that it can't spell.
3. After I show a town, I get back the letters that I ask for, three at most, and only once.
4. A driver takes me only if my town lies ahead on the car's route, so no ride sets me back.
5. A car never takes more riders than it has seats.
6. I'm not left by the road while a car that goes my way has an empty seat.
7. Whoever ends nearest the coast wins.
8. If I'm given a seat, I arrive, and I move at no other time.
9. Nobody with a later turn costs me my ride.
10. Nobody else is told what's on my sign, beyond the towns that I hold up.
11. Nobody is told a car's unmentioned stops until it has left.
12. Nobody outside my race can have anything sent to me while it's on.

## Other rules

- A sign has to spell at least three towns when it's written. Whoever writes none keeps a spare
  sign, which lists the first three towns down one road.
- Three cars, with one or two seats each, pull up in each town that has a hitchhiker, and at least
  one takes each road out. A car has two or three stops ahead, or fewer if the coast comes first,
  so a car that's one road from the coast has no secret. It picks nobody up along the way.
- Round 1's turns are in order of joining. The first turn then moves on by one player each round,
  passing over anyone who has left. An earlier turn has the first right to a ride, but the server
  picks the car, so as to seat as many as it can.
- A player may show a town that's off their way. No car takes them, but they get letters back.
- Whoever passes their turn loses no letters and gets none back.
- Players have 5 minutes to write, 60 seconds for a turn, and 90 seconds to take letters back.
  Whoever is late passes, and keeps their sign as it is.
- Players who are equally near the coast share the win.
- Anyone may join any room that has fewer than six people, and anyone in it may start a race.
  Whoever joins during a race watches it. Watchers come and go unannounced, but `who` lists them.
- Leaving or losing the connection gives up the race, and any ride just asked for. Nothing is
  saved, so a restart ends every race.
- A connection is closed after a line of over 256 bytes, 64 KiB of notices that it hasn't read, or
  two hours of silence. Before `join`, it's closed after 5 minutes of silence, or a line that's no
  command.
