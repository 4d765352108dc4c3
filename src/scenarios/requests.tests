// Who is asked to look, when, and about which surprise.
import server/scenarios { start_command, wait }
import ./network { archived, outbox, outbox_in_full, requests, run_once, upload, with_network }
import ../samples { lines }

with scenarios

test "a running worker asks, replaces those who can't help, and announces" {
  with_network("ann bob cy dee eve", () => {
    process = start_command("net")
    wait(5s)
    upload("a", lines("ann 10"))
    wait(5s)
    expect outbox() == ["asked BOB", "asked CY", "asked DEE"]

    upload("a", lines("bob unable"))
    wait(5s)
    upload("a", lines("eve 10.3"))
    wait(5s)
    expect outbox()[3..] == ["asked EVE", "confirmed by ANN at 10 and EVE at 10.3"]
    expect archived().size == 3

    process.signal(:term)
    expect process.wait_for_exit(5s) == 143
    expect process.stderr().contains("case 1 (Z CAM outburst): asked BOB\n")
  })
}

test "with no replies, time alone brings more requests and then a lapse" {
  with_network("ann bob cy dee eve", () => {
    upload("a", lines("ann 10"))
    process = start_command("net")
    wait(44m)
    expect outbox().size == 3
    wait(3m)
    expect outbox()[3..] == ["asked EVE"]
    wait(24h)
    expect outbox()[4..] == ["lapsed, unconfirmed"]
    process.signal(:kill)
  })
}

test "a timeout is noticed within 30 seconds" {
  with_network("ann bob cy dee eve", () => {
    upload("a", lines("ann 10"))
    process = start_command("net")

    // This brings a review just before the replies are due.
    wait(45m - 5s)
    upload("b", lines("fay unable"))
    wait(4s)
    expect outbox().size == 3
    wait(31s)
    expect outbox()[3..] == ["asked EVE"]
    process.signal(:kill)
  })
}

test "replies that came while the worker was stopped are read before anybody else is asked" {
  with_network("ann bob cy dee eve", () => {
    upload("a", lines("ann 10"))
    run_once()
    upload("b", lines("bob 10"))
    wait(2h)
    run_once()
    expect outbox()[3..] == ["confirmed by ANN at 10 and BOB at 10"]
  })
}

test "a restart doesn't renew an allowance" {
  with_network("ann bob cy dee eve", () => {
    // Each slip is refuted, so the next one opens a new case.
    for _ in 0..5 {
      for list in ["ann 10", "fay 13, gus 13"] {
        upload("a", lines(list))
        run_once()
        wait(1m)
      }
    }

    for code in ["BOB", "CY", "DEE", "EVE"] {
      expect outbox().count(sent => sent.ends_with("asked {code}")) == 3
    }
  })
}

test "a slip that nobody could check doesn't stop the requests about a fade" {
  with_network("ann bob cy dee", () => {
    (fade, slip) = (lines("gus 15.0", age: 10m), lines("hal 25.0", age: 5m))
    upload("tonight", fade + slip)
    run_once()
    expect outbox_in_full() == requests(:fade, "ANN BOB CY", fade) and archived() == [fade, slip]
  })
}

test "a fade that's sent after a slip is asked about, though it's dated earlier" {
  with_network("ann bob cy dee", () => {
    (fade, slip) = (lines("gus 15.0", age: 10m), lines("hal 25.0", age: 5m))
    upload("hal", slip)
    run_once()
    expect outbox().is_empty() and archived() == [slip]

    upload("gus", fade)
    run_once()
    expect outbox_in_full() == requests(:fade, "ANN BOB CY", fade) and archived() == [slip, fade]
  })
}

test "a surprise is in reach up to half a magnitude short of the best equipment" {
  with_network("ann bob cy dee", () => {
    deepest = lines("hal 15.5", age: 5m)
    sent = lines("gus 14.9", age: 10m) + deepest + lines("ivy <15.501", age: 2m)
    upload("tonight", sent)
    run_once()
    expect outbox_in_full() == requests(:fade, "CY", deepest) and archived().join("") == sent
  })
}
