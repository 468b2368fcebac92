// How a connection ends: bad lines, quitting and shutdowns.
import server/scenarios { checkpoint, send_sigterm, write_bytes }
import ../main { with_server }
import ./helpers/clients { join, send }
import ./helpers/races { cy_watches_ann_in_mar }

test "nonsense closes a stranger's connection, but not a player's" with scenarios {
  with_server(() => {
    expect write_bytes("stranger", "EHLO there\njoin eve\n", 1s).is_closed()
    expect send("ann", "join ann\n").contains("By the road: ann.\n")
    expect not write_bytes("ann", "thumb\n", 1s).is_closed()
    expect send("ann", "x".repeat(1100)) == "Sorry, that line is too long.\n"
  })
}

test "a line may have 1,024 bytes, apart from its ending" with scenarios {
  ending = each("\n", "\r\n")
  with_server(() => {
    expect send("ann", "join ann".pad_end(1024) + ending).contains("Welcome, ann.")
    expect send("ann", "who".pad_end(1024) + ending) == "By the road: ann.\n"
    for name in ["ann", "stranger"] {
      reply = write_bytes(name, "who".pad_end(1025) + ending, 1s)
      expect reply.is_closed() and reply.bytes().ends_with("Sorry, that line is too long.\n")
    }
  })
}

test "someone may quit without joining" with scenarios {
  with_server(() => {
    reply = write_bytes("stranger", "quit\n", 1s)
    expect reply.is_closed() and reply.bytes().utf8_lossy() == """
      ANYWHERE WILL DO, a word race to the coast.
      Type: join NAME [ROOM], or: help
      Safe travels.

      """
  })
}

test "a shutdown doesn't wait for an idle player" with scenarios {
  with_server(() => {
    join(["ann"])
    since = checkpoint()
    send_sigterm()
    expect since.exit_codes() == [0]
    expect checkpoint().at - since.at < 1000
  })
}

test "racers and watchers are told of a shutdown" with scenarios {
  with_server(() => {
    cy_watches_ann_in_mar()
    since = checkpoint()
    send_sigterm()
    expect since.exit_codes() == [0]
    for name in ["ann", "cy"] {
      reply = write_bytes(name, "", 1s)
      expect reply.is_closed() and reply.bytes() == "Sorry, the server is shutting down.\n".bytes
    }
  })
}
