// What `help` lists.
import server/scenarios
import ../main { with_server }
import ./helpers/clients { send }

test "help lists keep, and says what a pass costs" with scenarios {
  with_server(() => {
    help = send("ann", "help\n")
    expect help.contains("\n  keep              take no letters back\n")
    expect help.contains("\n  pass              give up your turn, which earns no letters back\n")
  })
}

test "help lists invite and dismiss" with scenarios {
  with_server(() => {
    help = send("ann", "help\n")
    expect help.contains("\n  invite LEVEL  ") and help.contains("\n  dismiss NAME  ")
  })
}

test "help lists say, and ends with help and quit" with scenarios {
  with_server(() => {
    help = send("ann", "help\n")
    expect help.contains("\n  say WORDS  ") and help.ends_with("  help, quit\n")
  })
}
