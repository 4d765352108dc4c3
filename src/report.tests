fn rewritten(line: Str) -> Text? { (try parse_line(line)).line() }

test rewritten {
  "ANN,SS CYG,2027-01-07T21:30:00Z,8.4"    => "ANN,SS CYG,2027-01-07T21:30:00Z,8.4"
  " ann , ss  Cyg , 2027-01-07T22:30:00+01:00 , 8.40" => "ANN,SS CYG,2027-01-07T21:30:00Z,8.4"
  `"ann","SS Cyg","1896-12-01T00:00:00Z","< 14.25"` => "ANN,SS CYG,1896-12-01T00:00:00Z,<14.25"
  "ann,SS Cyg,2027-01-07T21:30:00Z,Unable" => "ANN,SS CYG,2027-01-07T21:30:00Z,unable"
  "ann,Sirius,2027-01-07T21:30:00Z,-1.46"  => "ANN,SIRIUS,2027-01-07T21:30:00Z,-1.46"
  "Observer, Star, Time, Reading"          => none
  "  "                                     => none
}

test "a limit isn't read as a measurement" {
  expect Reading.parse("<14") == :fainter_than(14)
  expect Reading.parse("14") == :measured(14)
}

test "each kind of bad line has its reason" {
  expect parse_line([0xff]) fails :not_utf8
  expect parse_line("ann,SS Cyg,2027-01-07T21:30:00Z") fails :bad_columns
  expect parse_line("ann,SS Cyg,2027-01-07T21:30:00Z,8,4") fails :bad_columns
  expect parse_line(`"ann,SS Cyg,2027-01-07T21:30:00Z,8.4`) fails :bad_columns
  expect parse_line(" ,SS Cyg,2027-01-07T21:30:00Z,8.4") fails :bad_observer
  expect parse_line("ann,-1+1,2027-01-07T21:30:00Z,8.4") fails :bad_star
  expect parse_line(`ann,"SS,Cyg",2027-01-07T21:30:00Z,8.4`) fails :bad_star
  expect parse_line("ann,SS Cyg,2027-01-07T21:30:00,8.4") fails :bad_time
  expect parse_line("ann,SS Cyg,2027-01-07T21:30:00Z,84") fails :bad_reading
  expect parse_line("ann,SS Cyg,2027-01-07T21:30:00Z,>8.4") fails :bad_reading
  expect parse_line("ann,SS Cyg,2027-01-07T21:30:00Z,") fails :bad_reading
}

test "a report reads back from its line" (at: time.UnixMilliseconds, reading: Reading) {
  report = Report { observer: "ANN", star: "SS CYG", at: at.moment(), reading }
  expect parse_line(report.line()) == report
}
