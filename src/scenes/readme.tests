// The examples in README.md, typed and shown just as they are there.
import server/scenarios
import ../main { with_server }
import ./helpers/clients { send }

test "the first race in README.md, and the next with a computer, go as shown" with scenarios {
  with_server(() => {
    expect send("ann", "join ann\nstart\nwrite smalrtoernsea\nready\n").contains("""
      Pulling up in NOWHERE, for ann:
        red coupe            1 seat   ? > MORE
        rusty tractor        2 seats  ? > ALNE > ?
        blue camper          1 seat   ? > ? > ALTON
      """)
    expect send("ann", "show alton\n").contains("""
      You're in ALTON, and your sign is:
       (s) (m)  A   L  (r)  T   O  (e) (r)  N  (s) (e) (a)
        1   2   3   4   5   6   7   8   9  10  11  12  13
      Spells, down the road: nothing
      Spells, off your way: TON ALTON
      With a few letters back, it would also spell:
        TORNE    back 9 12
        MALTON   back 2
      """)
    expect send("ann", "back 2\nshow malton\nkeep\n" + "pass\n".repeat(6)).ends_with("""
      == Finish ==
      Nearest the coast:
        ann          MALTON   15 miles to go
      ann wins!
      To race again, type: start

      """)
    expect send("ann", "invite sharp\nstart\nready\n" + "pass\n".repeat(3)).ends_with("""
      sharp-1's sign was SLMARLSTONE: ARN MALT MARL SLATE ALTON MARNE SALON MALTON ALSTONE
      To race again, type: start

      """)
  })
}
