import ./range { Range }
import ./samples { known_codes, sighting, sightings, tonight }

// Ann and Bob have seen an outburst at 10, or a fade at 15.
fn announced(direction: Direction) -> Summary {
  pair =
    sightings(if direction is :outburst { "ann 10, bob 10.2" } else { "ann 15, bob 15.2" }, tonight)
  found = evidence.find_confirmation(
    pair,
    known_codes,
    Range { brightest: 12, faintest: 13.5 },
    direction,
    none,
    tonight,
  )
  Summary.new(direction, found else panic("they agree"))
}

fn peak_after(direction: Direction, list: Str) -> Text {
  var seen = announced(direction)
  for report in sightings(list, tonight) { seen.add(report) }
  seen.peak(known_codes).reading.text()
}

test peak_after {
  :outburst, ""                               => "10.2"
  :outburst, "ann 10, bob 10.2"               => "10.2"
  :outburst, "ann 8, ann 9"                   => "10.2"
  :outburst, "bob 8, bob 9"                   => "10"
  :outburst, "cy 1, cy 2, dee 9"              => "9"
  :outburst, "cy 9, dee 9, cy 8"              => "9"
  :outburst, "ann 8, ccd 9"                   => "10.2"
  :outburst, "ccd 8, ann 9, cy 9.5, dee 9.6"  => "9.5"
  :outburst, "ccd 8, bob 9"                   => "9"
  :fade, ""                                   => "15"
  :fade, "cy <17, dee <18"                    => "15"
  :fade, "cy 16, dee 16.4, eve 16.2, fay <17" => "16.2"
}

test "a limit counts toward the dates, in whatever order it comes" {
  var seen = announced(:fade)
  for later in [48h, -3h, 1h] { seen.add(sighting("cy", tonight + later, "<17")) }
  expect (seen.first_seen, seen.last_seen) == (tonight - 3h, tonight + 48h)
}
