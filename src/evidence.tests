import ./samples { from_tenths, known_codes, sighting, sightings, tonight }

const listed = Range { brightest: 11, faintest: 13 }

fn is_confirmed(list: Str, direction: Direction) -> Bool {
  find_confirmation(sightings(list, tonight), known_codes, listed, direction, none, tonight)
    is not none
}

test is_confirmed {
  "ann 9, bob 9.5", :outburst               => true
  "ann 9, bob 9.501", :outburst             => false
  "ann 9, ANN 9", :outburst                 => false
  "ann 9, ccd 9", :outburst                 => false
  "ccd 10, ann 10.5", :outburst             => false
  "ann 8.5, ccd 9, bob 9.5", :outburst      => true
  "ccd 10, ann 10.1, bob 10.5", :outburst   => true
  "ann 9, bob <9", :outburst                => false
  "ann 9, bob unable", :outburst            => false
  "ann 10, bob 10.5", :outburst             => true
  "ann 10.001, bob 10.5", :outburst         => false
  "ann 1, bob 10.5, cy 10.5", :outburst     => false
  "ann 10, ann 10.1, bob 10.4", :outburst   => true
  "ann 9, bob 12, cy 12", :outburst         => false
  "ann 9, ann 7, bob 8, ann 8.4", :outburst => true
  "ann 9, bob 9", :fade                     => false
  "ann 15, bob 15", :fade                   => true
  "ann 20, ann 14, bob 13.5", :fade         => true
  "ann <14, bob 13.5, cy 13.5", :fade       => false
  "ann <15, bob <15", :fade                 => false
  "ann <15, bob 15", :fade                  => false
  "", :fade                                 => false
}

test "both measurements have to be in the window" {
  age = each(24h, 24h + 1s, -5m, -5m - 1s)
  reports = [sighting("ann", tonight, "9"), sighting("bob", tonight - age, "9")]
  found = find_confirmation(reports, known_codes, listed, :outburst, none, tonight)
  expect (found is not none) == (age == 24h or age == -5m)
}

test "both measurements have to be dated after the last event's end" {
  reports = [sighting("ann", tonight, "10"), sighting("bob", tonight - 1h, each("10", "10.5"))]
  expect find_confirmation(reports, known_codes, listed, :outburst, tonight - 1h, tonight) is none
  expect find_confirmation(reports, known_codes, listed, :outburst, tonight - 1h - 1s, tonight)
    is not none
}

fn refutes(list: Str, direction: Direction) -> Bool {
  is_refuted(sightings(list, tonight), known_codes, listed, direction, since: tonight)
}

test refutes {
  "ann 12, bob 12", :outburst     => true
  "ann 12, ann 12.1", :outburst   => false
  "ann 12, ccd 12.1", :outburst   => false
  "ann 12, bob <10.6", :outburst  => true
  "ann 12, bob <10.5", :outburst  => false
  "ann 12, bob unable", :outburst => false
  "ann 12, bob 12", :fade         => true
  "ann <9, bob <15", :fade        => false
  "", :fade                       => false
}

test "a look before the surprise doesn't refute it" {
  expect not is_refuted(
    sightings("ann 12, bob 12", tonight - 1s),
    known_codes,
    listed,
    :outburst,
    since: tonight,
  )
}

type Person = ann | bob | cy | ccd
type Tenths = Int where 85 <= it <= 110
type Hours = Int where 0 <= it <= 30
data Look { person: Person, tenths: Tenths, hours_ago: Hours, is_limit: Bool }

test "a confirmation is found whenever some pair would do" (looks: List<Look>) {
  reports = looks.map(look => {
    reading = "{if look.is_limit { "<" } else { "" }}{from_tenths(look.tenths)}"
    sighting(look.person.name, tonight - 1h * look.hours_ago, reading)
  })

  usable = looks.filter(look => not look.is_limit and look.tenths <= 105 and look.hours_ago <= 24)
  surprises = usable.filter(look => look.tenths <= 100)
  has_pair = surprises.any(a => usable.any(b => {
    are_anns = a.person is :ann | :ccd and b.person is :ann | :ccd
    a.person != b.person and not are_anns and (a.tenths - b.tenths).abs() <= 5
  }))

  expect (find_confirmation(reports, known_codes, listed, :outburst, none, tonight) is not none)
    == has_pair
}
