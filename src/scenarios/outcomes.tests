// How a case ends, with an announcement or a lapse.
import sim
import tasks
import server/scenarios { start_command, wait }
import ./network { archived, outbox, run_in_january, run_once, upload, with_network }
import ../samples { lines }

with scenarios

test "a report that brings no notice is still remembered after a restart" {
  with_network("ann bob cy dee eve", () => {
    upload("a", lines("ann 10", age: 13h))
    run_once()
    expect outbox().is_empty()
    upload("b", lines("bob 10"))
    run_once()
    expect outbox() == ["confirmed by ANN at 10 and BOB at 10"]
  })
}

test "observers who send at the same time get one announcement" {
  with_network("ann bob cy dee eve", () => {
    process = start_command("net")
    wait(1s)
    simulate(only: [], () => {
      _ = tasks.map(["ann", "bob", "cy"], code => {
        _ = tasks.sleep(700ms * Sim.below(3))
        upload(code, lines("{code} 10"))
      })

      wait(2m)  // The simulation can hold up a task or a sync for seconds.
    })

    expect archived().size == 3
    expect outbox().count(sent => sent.starts_with("confirmed")) == 1
    expect outbox().all(sent => not sent.starts_with("case 2"))
    process.signal(:kill)
  })
}

test "two measurements that are out of everybody's reach are still announced" {
  with_network("ann bob cy dee", () => {
    sent = lines("gus 15.0", age: 10m) + lines("hal 19.0", age: 5m) + lines("ivy 19.2", age: 2m)
    upload("tonight", sent)
    run_once()
    expect outbox() == ["case 1 (Z CAM fade): confirmed by HAL at 19 and IVY at 19.2"]
    expect archived().join("") == sent
  })
}

test "a case that ran out while the worker was stopped isn't revived by the next surprise" {
  with_network("ann bob cy dee eve", () => {
    upload("a", lines("ann 10"))
    run_once()
    wait(72h)
    upload("b", lines("bob 9, cy 9"))
    run_once()
    expect outbox()[3..]
      == ["lapsed, unconfirmed", "case 2 (Z CAM outburst): confirmed by BOB at 9 and CY at 9"]
  })
}

test "a surprise that has been refuted brings no more lapses" {
  with_network("ann bob cy dee", () => {
    expect run_in_january("07T21:00", ["gus 07T20:20 <15"]).size == 3
    expect run_in_january("07T21:01", ["ann 07T20:50 13", "bob 07T20:50 13"])
      == ["case 1 (Z CAM fade): lapsed, refuted"]
    expect run_in_january("07T21:02", ["hal 07T20:20 <15"]) == []
    expect run_in_january("07T21:03", ["ivy 07T20:20 <15"]) == []
  })
}

test "a surprise that comes with its refutation is only archived" {
  with_network("ann bob cy dee", () => {
    expect run_in_january("07T21:00", ["hal 07T20:20 <15", "ann 07T20:50 13", "bob 07T20:50 13"])
      == []
    expect archived().size == 3
  })
}
