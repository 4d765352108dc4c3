// Each upload is archived once, and tonight's waits for the recent ones, whatever fails.
import server/scenarios { CommandResult, power_loss, read_file, run_command }
import ./network { archived, outbox, run_once, run_once_with_faults, upload, with_network }
import ../samples { last_week, lines }

with scenarios

test "old notebooks are archived, and nobody is asked" {
  with_network("ann bob cy dee eve", () => {
    notebook = lines("ann 10, bob 10", age: 13h) + lines("ann 10, bob 10", age: 24h * 9000)
    upload("old", notebook + "oops\n")
    result = run_command("net --once")
    expect result.exit_code == 0 and result.stderr.contains("4 archived, 1 rejected")
    expect outbox().is_empty() and archived().join("") == notebook
  })
}

test "whatever fails, each report is archived once and each notice is given once" {
  with_network("ann bob cy dee eve", () => {
    (reply, expected) = each(
      ("bob unable", "asked CY; asked DEE; asked EVE"),
      ("bob 10", "confirmed by ANN at 10 and BOB at 10"),
    )

    reports = lines("ann 10, {reply}") + lines("cy 13", age: 24h * 9000)
    upload("a", reports + "oops\n")
    run_once_with_faults()

    run_once()
    power_loss()
    expect run_command("net --once") == CommandResult {}
    expect archived().join("") == reports and outbox().join("; ") == expected
    expect read_file("net/rejected.txt")?.count("oops") == 1
  })
}

test "whatever fails, uploads that wait for the archivist are neither lost nor repeated" {
  with_network("ann bob cy dee eve", () => {
    uploads = [lines("ann 10"), lines("bob 10"), lines("cy 13", age: 24h * 9000)]
    for index, contents in uploads { upload("{index}", contents) }
    run_once_with_faults()

    run_once()
    expect archived().sorted().join("") == uploads.join("")
    expect outbox().count(sent => sent.contains("confirmed")) == 1
  })
}

fn other_star(number: Int) -> Text { "o{number},Other,2027-01-04T21:00:00Z,9\n" }

type Backlog = many_uploads | one_long_upload

test "tonight's pair is compared with last week's reports, at the end of a backlog" {
  with_network("ann bob cy dee", () => {
    (seen, expected) = each(("10.0", ""), ("13.0", "confirmed by GUS at 10 and ANN at 10.1"))
    week = lines("bob {seen}, cy {seen}, dee {seen}", age: last_week)
    others = match each(Backlog.all) {
      :many_uploads => {
        for number in 0..150 { upload("a{number.zero_pad(3)}", other_star(number)) }
        upload("week", week)
        150
      }
      :one_long_upload => {
        upload("week", List.filled_by(9_997, other_star).join("") + week)
        9_997
      }
    }

    upload("tonight", lines("gus 10.0", age: 10m) + lines("ann 10.1", age: 5m))
    run_once()
    expect outbox().join("; ") == expected
    expect archived().size == others + 5 and Set.of(archived()).size == others + 5
  })
}

test "whatever stops the worker, tonight's pair is still compared with last week's reports" {
  with_network("ann bob cy dee eve", () => {
    upload("tonight", lines("gus 10, ann 10.1"))
    padding = "{" ".repeat(140_000)}\n".repeat(2)
    upload(
      "week",
      lines("bob 10", age: last_week) + padding + lines("cy 10, dee 10", age: last_week),
    )
    run_once_with_faults()

    run_once()
    expect outbox().is_empty() and archived().size == 5
  })
}
