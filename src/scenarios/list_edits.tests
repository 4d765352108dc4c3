// What becomes of saved cases and events when a list is edited between runs.
import server/scenarios
import ./network {
  list_observers, list_stars, notice_text, notices, outbox, run_after_level, run_in_january,
  run_once, run_once_with_faults, with_network,
}

with scenarios

// Leaves a fade whose range is 10 to 10, of a star that's listed at 12.5 to 13.8. An earlier
// version saved those without any edit to the list.
fn leave_false_fade(reports: [Str]) {
  list_stars(z_cam: "10,13.8")
  expect run_after_level("10.0", reports).size == 1
  list_stars(z_cam: "12.5,13.8")
}

fn leave_false_event() { leave_false_fade(["gus 07T20:50 13.0", "ann 07T20:55 13.1"]) }

test "a saved case is widened at startup, so only a real fade confirms it" {
  with_network("cy", () => {
    leave_false_fade(["gus 07T20:50 13.0"])
    (seen, expected) =
      each(("13.1", "lapsed, refuted"), ("14.8", "confirmed by ANN at 14.8 and BOB at 14.8"))

    expect run_in_january("07T21:30", ["ann 07T21:20 {seen}", "bob 07T21:20 {seen}"])
      == ["case 1 (Z CAM fade): {expected}"]
  })
}

test "a saved event is widened at startup, so it ends and hides no outburst" {
  with_network("cy", () => {
    leave_false_event()
    expect run_in_january("08T21:00", ["gus 08T20:50 13.0", "ann 08T20:55 13.1"])
      == ["case 1 (Z CAM fade): returned, after a peak of 13"]
    expect run_in_january("12T21:00", ["gus 12T20:50 10.5", "ann 12T20:55 10.6"])
      == ["case 2 (Z CAM outburst): confirmed by GUS at 10.5 and ANN at 10.6"]
  })
}

test "whatever fails, a widened event that had already returned ends once, with no new report" {
  with_network("cy", () => {
    leave_false_event()
    list_stars(z_cam: "10,13.8")
    expect run_in_january("08T21:00", ["gus 08T20:50 13.4", "ann 08T20:55 13.5"]) == []
    list_stars(z_cam: "12.5,13.8")
    run_once_with_faults()

    run_once()
    expect notices().size == 2
    expect notice_text(2)
      == `{"type":"ending","about":{"case":1,"star":"Z CAM","kind":"fade"},"reason":"returned","first_seen":"2027-01-07T20:50:00.000Z","last_seen":"2027-01-07T20:55:00.000Z","ended":"2027-01-08T20:55:00.000Z","peak":"13"}`
  })
}

test "a range stays widened, even after a run with no reports or notices" {
  with_network("cy", () => {
    leave_false_event()
    expect run_in_january("07T22:00", []) == []
    list_stars(z_cam: "10,13.8")
    expect run_in_january("08T21:00", ["gus 08T20:50 13.0", "ann 08T20:55 13.1"])
      == ["case 1 (Z CAM fade): returned, after a peak of 13"]
  })
}

test "two codes make an event return only once the list stops giving both to one observer" {
  with_network("ann:ann-ccd bob cy dee", () => {
    expect run_in_january("07T21:00", ["gus 07T20:50 10.4", "ann 07T20:55 10.6"]).size == 1
    expect run_in_january("08T21:00", ["ann 08T20:50 13.0", "ann-ccd 08T20:55 13.1"]) == []
    list_observers("ann: bob cy dee")
    run_once_with_faults()

    run_once()
    expect outbox()[1..] == ["returned, after a peak of 10.6"]
  })
}
