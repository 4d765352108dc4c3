import ./samples { tonight }

fn stars(lines: Str) -> Map<StarName, Star> {
  parse_stars("name,ra,dec,brightest,faintest\n{lines}")
}

fn observers(lines: Str) -> List<Observer> {
  parse_observers("code,latitude,longitude,dark_from,dark_until,reach,allowance\n{lines}")
}

// At 21:00 UTC in January, U Gem is high over Europe and below the horizon in Sydney.
fn suits_u_gem(line: Str, hours_later: Int) -> Bool {
  star = stars("U Gem, 118.77, 22.0, 13.8, 15")["U GEM"]
  observers(line)[0].suits(star, 9.5, tonight + 1h * hours_later)
}

test suits_u_gem {
  "ann,52,0,18:00,04:00,10,3", 0    => true
  "ann,52,0,18:00,04:00,10,3", 6    => true
  "ann,52,0,18:00,04:00,10,3", 7    => false
  "ann,52,0,21:00,22:00,10,3", 0    => true
  "ann,52,0,21:01,22:00,10,3", 0    => false
  "ann,52,0,18:00,04:00,9.9,3", 0   => false
  "ann,52,0,18:00,04:00,10,3", -3   => false
  "ann,-34,151,18:00,04:00,10,3", 0 => false
}

// The pole is as high as the observer's latitude.
test "a star has to be 20 degrees up" {
  pole = stars("Pole, 0, 90, 13.8, 15")["POLE"]
  expect observers("ann,20.01,0,18:00,04:00,10,3")[0].suits(pole, 9.5, tonight)
  expect not observers("ann,19.99,0,18:00,04:00,10,3")[0].suits(pole, 9.5, tonight)
}

test "each column of a list goes to its own field" {
  expect stars("U Gem, 118.5, -22, 13.8, 15")["U GEM"] == Star {
    position: sky.Position { right_ascension: 118.5, declination: -22.0 },
    listed: Range { brightest: 13.8, faintest: 15 },
  }

  [bob, ann] = observers("bob,52,-7.5,18:30,04:00,10,3\nann,1,1,01:00,02:00,1,1")
    else panic("there are two observers")
  expect (bob.code, ann.code) == ("BOB", "ANN") and bob.reach == 10 and bob.allowance == 3
  expect bob.site == sky.Site { latitude: 52.0, longitude: -7.5 }
  expect (bob.dark.from.hour, bob.dark.from.minute, bob.dark.until.hour) == (18, 30, 4)
}

test "a mistake in the list of stars is refused" {
  expect stars("U Gem,1,1,13,15\nu gem,1,1,13,15") fails BadList {
    message: "U GEM is listed twice",
  }

  expect stars(
    each("U Gem,1,1,15,13", "U Gem,361,1,13,15", "U Gem,1,NaN,13,15", ",1,1,13,15", "U Gem")
  ) fails BadList { .. }
}

test "a mistake in the list of observers is refused" {
  line = "ann,52,0,18:00,04:00,10,3"
  expect observers("{line}\n{line.upper_ascii()}") fails BadList { message: "ANN is listed twice" }

  (good, bad) =
    each(("52", "91"), ("04:00", "18:00"), ("04:00", "4am"), (",3", ",-1"), ("ann", "=a"))
  expect observers(line.replace(good, bad)) fails BadList { .. }
}

fn second_code(cell: Str) -> ObserverCode? {
  list = "{samples.observer_columns},second_code\nann,52,0,18:00,04:00,10,3,{cell}"
  parse_observers(list)[0].second_code
}

test "a second code is optional, and is spelled like any other" {
  expect second_code(" Ann   ccd ") == "ANN CCD"
  expect second_code(each("", "  ", `""`, `" "`)) is none
  expect observers("ann,52,0,18:00,04:00,10,3")[0].second_code is none
}

fn refusal(codes: Str) -> Text? {
  _ = parse_observers(samples.observer_list(codes)) catch e { return e.message }
  none
}

test refusal {
  "ann:ccd bob cy dee:club" => none
  "ann:Ann"                 => "ANN is listed twice"
  "ann:bob bob"             => "BOB is listed twice"
  "ann bob:ann"             => "ANN is listed twice"
  "ann:CLUB bob:club"       => "CLUB is listed twice"
  "ann:-"                   => "'-' isn't a valid name"
}

table Filler      | text: Str {
  underscore      | "_"
  space           | " "
  tab             | "\t"
  hyphen          | "-"
  dot             | "."
  comma           | ","
  digit           | "2"
  line_break      | "\n"
  no_break_space  | "\u{a0}"
  byte_order_mark | "\u{feff}"
}

type Place = Int where 0 <= it <= 10

test "however the column's heading is spelled, it's never ignored" (
  capitals: List<Place>,
  fillers: List<(Place, Filler)>,
) {
  var heading = ""
  for place in 0..=10 {
    for (at, filler) in fillers {
      if at == place { heading.add(filler.text) }
    }

    if place == 6 and each(true, false) { heading.add("_") }
    letter = "secondcode".slice(place, place + 1) else ""
    heading.add(if capitals.has(place) { letter.upper_ascii() } else { copy letter })
  }

  outcome = under("\"{heading}\",notes")
  expect outcome == "CCD" or outcome.contains("'{heading}'")
}

// Returns what's read from the first of two more columns, or else why the list is refused.
fn under(headings: Str) -> Text {
  list = "\u{feff}{headings},{samples.observer_columns}\nccd,,ann,52,0,18:00,04:00,10,3"
  listed = parse_observers(list) catch e { return e.message }
  if listed[0].second_code is some(code) { "{code}" } else { "ignored" }
}

test under {
  "second_code,notes"         => "CCD"
  " second_code\t,notes"      => "CCD"
  "second_codes,2nd code"     => "ignored"
  "second_code_é,Code"        => "ignored"
  "second_code,second_code_2" => "the column 'second_code_2' has to be spelled second_code"
}

test "a misspelled heading is refused with no observers listed, but not in the list of stars" {
  expect parse_observers("{samples.observer_columns},Second_Code\n") fails BadList { .. }
  expect parse_stars("name,ra,dec,brightest,faintest,Second_Code\nU Gem,1,1,13,15,x").size == 1
}
