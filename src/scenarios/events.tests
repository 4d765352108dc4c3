// How an announced outburst or fade is followed to its end.
import sim
import tasks
import server/scenarios { start_command, wait }
import ./network {
  archived, notice_text, outbox, requests, run_in_january, run_once, run_once_with_faults, upload,
  with_network,
}
import ../samples { lines }

with scenarios

test "an outburst is followed to its end, and so is the next" {
  with_network("cy", () => {
    expect run_in_january("07T21:00", ["gus 07T20:50 10.4", "ann 07T20:55 10.6"])
      == ["case 1 (Z CAM outburst): confirmed by GUS at 10.4 and ANN at 10.6"]

    expect run_in_january("13T21:00", [
      "gus 09T21:00 9.0", "ann 09T22:00 10.1", "hal 11T20:00 13.0",
      "ivy 12T20:00 12.0", "gus 12T21:00 13.1", "ann 13T20:00 12.4",
    ]) == []

    expect run_in_january("18T21:00", [
      "hal 14T20:00 <12.5", "gus 18T20:50 10.5", "ann 18T20:55 10.7",
    ])
      == [
        "case 1 (Z CAM outburst): returned, after a peak of 10.1",
        "case 2 (Z CAM outburst): confirmed by GUS at 10.5 and ANN at 10.7",
      ]
    expect notice_text(2)
      == `{"type":"ending","about":{"case":1,"star":"Z CAM","kind":"outburst"},"reason":"returned","first_seen":"2027-01-07T20:50:00.000Z","last_seen":"2027-01-12T20:00:00.000Z","ended":"2027-01-14T20:00:00.000Z","peak":"10.1"}`

    expect run_in_january("18T23:30", [
      "joe 18T21:30 10.6", "hal 18T22:00 13.0", "ivy 18T22:10 13.2", "kim 18T23:00 10.5",
    ])
      == [
        "case 2 (Z CAM outburst): returned, after a peak of 10.6",
        "case 3 (Z CAM outburst): asked CY about KIM,Z CAM,2027-01-18T23:00:00Z,10.5",
      ]
    expect notice_text(4)
      == `{"type":"ending","about":{"case":2,"star":"Z CAM","kind":"outburst"},"reason":"returned","first_seen":"2027-01-18T20:50:00.000Z","last_seen":"2027-01-18T21:30:00.000Z","ended":"2027-01-18T22:10:00.000Z","peak":"10.6"}`
  })
}

test "a fade's recovery is no outburst, and with no more sightings the fade is lost" {
  with_network("cy", () => {
    expect run_in_january("07T21:00", ["gus 07T20:50 15.0", "ann 07T20:55 15.2"])
      == ["case 1 (Z CAM fade): confirmed by GUS at 15 and ANN at 15.2"]

    expect run_in_january("12T21:00", [
      "gus 09T20:00 16.0", "ann 09T21:00 16.2", "hal 09T22:00 16.4",
      "ivy 11T20:00 <17", "gus 12T20:50 14.0", "ann 12T20:55 14.1",
    ]) == []

    expect run_in_january("18T21:00", []) == ["case 1 (Z CAM fade): lost, after a peak of 16.2"]
    expect notice_text(2)
      == `{"type":"ending","about":{"case":1,"star":"Z CAM","kind":"fade"},"reason":"lost","first_seen":"2027-01-07T20:50:00.000Z","last_seen":"2027-01-11T20:00:00.000Z","ended":"2027-01-18T20:00:00.000Z","peak":"16.2"}`
  })
}

test "time alone brings a running worker to end a lost event" {
  with_network("ann bob cy dee eve", () => {
    upload("a", lines("ann 10, bob 10"))
    run_once()
    wait(168h - 1m)
    process = start_command("net")
    wait(45s)
    expect outbox().size == 1
    wait(46s)
    expect outbox()[1..] == ["lost, after a peak of 10"]
    process.signal(:kill)
  })
}

test "whatever fails, an event ends once, before the next is announced" {
  with_network("ann bob cy dee eve", () => {
    (gap, reason) = each((48h, "returned"), (170h, "lost"))
    upload("a", lines("ann 10, bob 10"))
    run_once()
    wait(gap)
    upload("b", lines("cy 13, dee 13", age: 1h) + lines("ann 9, bob 9"))
    run_once_with_faults()

    run_once()
    expect outbox()[1..] == [
      "{reason}, after a peak of 10",
      "case 2 (Z CAM outburst): confirmed by ANN at 9 and BOB at 9",
    ]
  })
}

test "observers who see the star back at the same time bring one ending" {
  with_network("ann bob cy dee eve", () => {
    upload("a", lines("ann 10, bob 10"))
    run_once()
    wait(1h)
    process = start_command("net")
    wait(1s)
    simulate(only: [], () => {
      _ = tasks.map(["ann", "bob", "cy"], code => {
        _ = tasks.sleep(700ms * Sim.below(3))
        upload(code, lines("{code} 13"))
      })

      wait(2m)
    })

    expect archived().size == 5 and outbox()[1..] == ["returned, after a peak of 10"]
    process.signal(:kill)
  })
}

test "the quiet readings that end an outburst aren't taken for a fade" {
  with_network("ann bob cy dee", () => {
    expect run_in_january("07T21:00", [
      "ivy 02T21:00 12.5", "joe 02T21:00 12.6", "kim 02T21:00 12.7",
      "gus 07T20:50 10.4", "hal 07T20:55 10.5",
    ]) == ["case 1 (Z CAM outburst): confirmed by GUS at 10.4 and HAL at 10.5"]

    expect run_in_january("12T21:00", ["gus 12T20:55 13.7"]) == []
    expect run_in_january("12T21:10", ["hal 12T21:05 13.7"]).size == 1
    expect notice_text(2)
      == `{"type":"ending","about":{"case":1,"star":"Z CAM","kind":"outburst"},"reason":"returned","first_seen":"2027-01-07T20:50:00.000Z","last_seen":"2027-01-07T20:55:00.000Z","ended":"2027-01-12T21:05:00.000Z","peak":"10.5"}`
  })
}

test "quiet readings end a fade within the listed range, so it hides no real one" {
  with_network("ann bob cy dee", () => {
    expect run_in_january("07T21:00", [
      "ivy 02T21:00 12.5", "joe 02T21:00 12.5", "kim 02T21:00 12.5",
      "gus 07T20:50 13.5", "hal 07T20:55 13.6",
    ]) == ["case 1 (Z CAM fade): confirmed by GUS at 13.5 and HAL at 13.6"]

    expect run_in_january("13T21:00", [
      "gus 10T20:50 13.3", "hal 10T20:55 13.4", "gus 13T20:50 15.3", "hal 13T20:55 15.4",
    ])
      == [
        "case 1 (Z CAM fade): returned, after a peak of 13.5",
        "case 2 (Z CAM fade): confirmed by GUS at 15.3 and HAL at 15.4",
      ]
    expect notice_text(2)
      == `{"type":"ending","about":{"case":1,"star":"Z CAM","kind":"fade"},"reason":"returned","first_seen":"2027-01-07T20:50:00.000Z","last_seen":"2027-01-07T20:55:00.000Z","ended":"2027-01-10T20:55:00.000Z","peak":"13.5"}`
  })
}

test "a fade case that's open when an outburst is announced isn't confirmed by a quiet reading" {
  with_network("ann:ann-ccd bob cy dee", () => {
    expect run_in_january("07T21:00", [
      "kim 02T21:00 12.5", "lee 02T21:00 12.5", "max 02T21:00 12.5", "gus 07T20:50 13.5",
    ]) == requests(:fade, "ANN BOB CY", "GUS,Z CAM,2027-01-07T20:50:00Z,13.5")

    expect run_in_january("07T21:10", ["ivy 07T20:00 10.4", "joe 07T20:05 10.5"])
      == ["case 2 (Z CAM outburst): confirmed by IVY at 10.4 and JOE at 10.5"]
    expect run_in_january("07T21:20", ["ann 07T21:18 13.6"])
      == ["case 1 (Z CAM fade): lapsed, refuted"]
  })
}
