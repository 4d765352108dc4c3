import ./roster { Roster }
import ./samples { known_codes, network, sighting, sightings, tonight }

const listed = Range { brightest: 12, faintest: 13.5 }

fn anns_case() -> Case {
  Case.new(1, :outburst, sighting("ann", tonight, "10"), listed)
}

fn Case.ask(edit self, edit ledger: Ledger, roster: Roster, later: Duration) -> Text {
  asked =
    @ask_more(edit ledger, roster.observers, roster.stars["Z CAM"], [@surprise], tonight + later)
  asked.map(code => "{code}").join(" ")
}

test "three are asked, and each reply or timeout brings in another" {
  roster = network("ann bob cy dee eve fay gus")
  var case = anns_case(), ledger = Ledger.new()
  expect case.ask(edit ledger, roster, 0m) == "BOB CY DEE"
  case.note_reply("GUS", roster.owners)
  expect case.ask(edit ledger, roster, 5m) == ""
  case.note_reply("CY", roster.owners)
  expect case.ask(edit ledger, roster, 10m) == "EVE"
  expect case.ask(edit ledger, roster, 45m - 1s) == ""
  expect case.ask(edit ledger, roster, 45m) == "FAY GUS"
  expect case.ask(edit ledger, roster, 2h) == ""
}

test "a case waits for darkness" {
  var case = anns_case(), ledger = Ledger.new()
  expect case.ask(edit ledger, network("bob"), 8h) == ""
  expect case.ask(edit ledger, network("bob"), 21h) == "BOB"
}

test "cases share the work and the allowances" {
  roster = network("bob cy dee eve", allowance: 2)
  var ledger = Ledger.new()
  for expected in ["BOB CY DEE", "EVE BOB CY", "DEE EVE", ""] {
    var case = anns_case()
    expect case.ask(edit ledger, roster, 0m) == expected
  }
}

test "a case is confirmed, refuted or runs out of time" {
  case = anns_case()
  expect case.outcome(sightings("ann 10, bob 10.2", tonight), known_codes, none, tonight)
    is some(:confirmed(_))
  expect case.outcome(sightings("ann 10, bob 13, cy <12", tonight), known_codes, none, tonight)
    == :lapsed(:refuted)
  expect case.outcome(sightings("ann 10, bob 13", tonight), known_codes, none, tonight + 24h)
    is none
  expect case.outcome([case.surprise], known_codes, none, tonight + 24h + 1s)
    == :lapsed(:unconfirmed)
}

test "a later surprise keeps the case open, and an earlier one doesn't shorten it" {
  var case = anns_case()
  case.join(sighting("bob", tonight + 23h, "8"), listed, network("ann"))
  case.join(sighting("cy", tonight + 20h, "9"), listed, network("ann"))
  expect case.outcome([], known_codes, none, tonight + 47h) is none
    and expected_magnitude(case.surprise) == 8
}

// Whether Hal's surprise replaces Gus's, in a network that can check down to 14.5 if it has anyone.
fn replaces(codes: Str, first: Str, second: Str, later_by: Duration) -> Bool {
  var case = Case.new(1, :fade, sighting("gus", tonight, first), listed)
  narrower = Range { ..listed, faintest: 13 }
  case.join(sighting("hal", tonight + later_by, second), narrower, network(codes, allowance: 0))
  is_replaced = case.surprise.observer == "HAL"
  expect case.range == if is_replaced { narrower } else { listed }
  is_replaced
}

test replaces {
  "ann", "14.5", "14.501", 1m   => false
  "ann", "14.5", "<14.501", 1m  => false
  "ann", "14.501", "<14.5", -1m => true
  "ann", "14.5", "14", 1m       => true
  "ann", "14.5", "14", 0m       => false
  "ann", "24", "25", 1m         => true
  "ann", "25", "24", 0m         => false
  "ann", "25", "24", -1m        => false
  "", "14.5", "25", 1m          => true
}
