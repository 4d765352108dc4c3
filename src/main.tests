// What keeps the worker from starting. The tests of a whole run are in scenarios/, by subject.
import server/scenarios { CommandResult, read_file, run_command, start_command, wait, write_file }
import ./scenarios/network {
  list_observers, list_stars, observers_csv, outbox, upload, with_network,
}
import ./samples { lines }

with scenarios

test "a second worker refuses to start" {
  with_network("ann bob cy dee eve", () => {
    first = start_command("net")
    wait(1s)
    expect run_command("net --once")
      == CommandResult { exit_code: 1, stderr: "outburst: another worker is using this folder\n" }
    first.signal(:kill)
  })
}

test "a missing or wrong list stops the worker from starting" {
  with_network("ann bob cy dee eve", () => {
    expect run_command("--help").stdout.contains("usage")
    expect run_command("elsewhere").exit_code == 2
    list_observers("ann Ann")
    expect run_command("net")
      == CommandResult { exit_code: 2, stderr: "outburst: observers.csv: ANN is listed twice\n" }
  })
}

test "a listed range that's upside down stops the worker, and the upload stays" {
  with_network("ann bob cy dee", () => {
    list_stars(z_cam: "13.8,12.5")
    sent = lines("gus 10.4", age: 10m) + lines("hal 10.5", age: 5m)
    upload("tonight", sent)
    stderr = "outburst: stars.csv: Z CAM: brightest has to be the smaller magnitude\n"
    expect run_command("net --once") == CommandResult { exit_code: 2, stderr }
    expect outbox().is_empty() and read_file("net/inbox/tonight.csv") == sent
  })
}

test "a wrong second code stops the worker, which names it" {
  with_network("ann bob cy dee", () => {
    (anns, bobs, message) = each(
      ("DEE", "", "DEE is listed twice"),
      ("CLUB", "club", "CLUB is listed twice"),
      ("ANN/2", "", "'ANN/2' isn't a valid name"),
    )

    list_observers("ann:{anns} bob:{bobs} cy dee")
    upload("tonight", lines("gus 10.4", age: 10m))
    expect run_command("net --once")
      == CommandResult { exit_code: 2, stderr: "outburst: observers.csv: {message}\n" }
    expect outbox().is_empty()
  })
}

test "a misspelled second_code column stops the worker, which quotes it" {
  with_network("ann bob cy dee", () => {
    heading = each("Second_Code", "second code", "second-code")
    list = observers_csv("ann:ann-ccd bob").replace("second_code", heading)
    write_file("net/observers.csv", list)
    upload("tonight", lines("ann 10.4", age: 10m) + lines("ann-ccd 10.5", age: 5m))
    stderr = "outburst: observers.csv: the column '{heading}' has to be spelled second_code\n"
    expect run_command("net --once") == CommandResult { exit_code: 2, stderr }
    expect outbox().is_empty()
  })
}

test "a damaged state stops the worker, and both it and the upload stay" {
  with_network("ann bob cy dee", () => {
    write_file("net/work/state", "junk")
    sent = lines("gus 10.4", age: 10m) + lines("hal 10.5", age: 5m)
    upload("tonight", sent)
    result = run_command("net --once")
    expect result.exit_code == 1 and result.stdout == "" and result.stderr.contains("damaged")
    expect outbox().is_empty() and read_file("net/inbox/tonight.csv") == sent
    expect read_file("net/work/state") == "junk"
  })
}
