# Notes

## Open questions

- **Which letters come back?** The spec says "only a few". Here the player picks up to three after
  each request, whether or not a car took them. Any crossed-out letter will do, even one from an
  earlier round, so that one bad trade doesn't end a player's race.
- **Is a town's name enough for a ride, or must it be the whole sign?** Here showing a town crosses
  out every other letter.

## Rules that must always hold

1. The letters on my sign never change order.
2. The list of towns that my sign can still spell is complete, and has none that it can't spell.
3. After I show a town, I get back three letters at most.
4. A driver takes me only if my town lies ahead on the car's route, so no ride sets me back.
5. A car never takes more riders than it has seats.
6. I'm not left by the road while a car that goes my way has an empty seat.
7. Whoever ends nearest the coast wins.
