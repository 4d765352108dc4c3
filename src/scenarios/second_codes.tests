// An observer who reports under two codes.
import server/scenarios { write_file }
import ./network { archived, observers_csv, requests, run_in_january, with_network }

with scenarios

test "a second code replies and confirms, and is quoted and archived as it was sent" {
  with_network("ann:ann-ccd bob cy dee", () => {
    expect run_in_january("07T21:00", ["gus 07T20:50 10.4"])
      == requests(:outburst, "ANN BOB CY", "GUS,Z CAM,2027-01-07T20:50:00Z,10.4")
    expect run_in_january("07T21:10", ["ann-ccd 07T21:05 unable"])
      == requests(:outburst, "DEE", "GUS,Z CAM,2027-01-07T20:50:00Z,10.4")
    expect run_in_january("07T21:20", ["ann-ccd 07T21:15 10.6"])
      == ["case 1 (Z CAM outburst): confirmed by GUS at 10.4 and ANN-CCD at 10.6"]
    expect archived().map(line => line.cut(',').0) == ["GUS", "ANN-CCD", "ANN-CCD"]
  })
}

test "nobody is asked about a surprise that they sent under their second code" {
  with_network("ann:Ann-ccd bob cy dee", () => {
    expect run_in_january("07T21:00", ["ANN-CCD 07T20:50 10.4"])
      == requests(:outburst, "BOB CY DEE", "ANN-CCD,Z CAM,2027-01-07T20:50:00Z,10.4")
  })
}

test "a surprise that only its own observer's camera bears out lapses" {
  with_network("ann:ann-ccd bob cy dee", () => {
    expect run_in_january("07T21:00", ["ann 07T20:50 10.4", "ann-ccd 07T20:55 10.5"])
      == requests(:outburst, "BOB CY DEE", "ANN-CCD,Z CAM,2027-01-07T20:55:00Z,10.5")

    expect run_in_january("08T21:00", []) == ["case 1 (Z CAM outburst): lapsed, unconfirmed"]
  })
}

test "without the column, nobody has a second code" {
  with_network("ann bob cy dee", () => {
    expect run_in_january("07T21:00", ["ANN-CCD 07T20:50 10.4"])
      == requests(:outburst, "ANN BOB CY", "ANN-CCD,Z CAM,2027-01-07T20:50:00Z,10.4")
  })
}

test "a column that's headed 2nd code gives nobody a second code" {
  with_network("ann bob cy dee", () => {
    list = observers_csv("ann:ann-ccd bob cy dee").replace("second_code", "2nd code")
    write_file("net/observers.csv", list)
    expect run_in_january("07T21:00", ["ann 07T20:50 10.4", "ann-ccd 07T20:55 10.5"])
      == ["case 1 (Z CAM outburst): confirmed by ANN at 10.4 and ANN-CCD at 10.5"]
  })
}
