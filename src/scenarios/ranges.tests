// Which readings are surprises, by a star's recent range.
import server/scenarios { wait }
import ./network {
  outbox, requests, run_after_level, run_in_january, run_once, upload, with_network,
}
import ../samples { from_tenths, lines }

with scenarios

test "going back to the quiet level is no fade, and the next outburst is announced" {
  with_network("cy", () => {
    expect run_after_level("10.0", ["gus 07T20:50 13.0"]) == []
    expect run_in_january("07T21:30", ["ann 07T21:20 13.1"]) == []
    expect run_in_january("12T21:00", ["gus 12T20:50 10.5", "ann 12T20:55 10.6"])
      == ["case 1 (Z CAM outburst): confirmed by GUS at 10.5 and ANN at 10.6"]
  })
}

test "the recovery from a fade that wasn't announced is no outburst" {
  with_network("cy", () => {
    expect run_after_level("16.0", ["gus 07T20:50 14.5", "ann 07T20:55 14.6"]) == []
  })
}

test "a jump within the listed range is a surprise only from a range that's inside it" {
  with_network("cy", () => {
    (level, expected) =
      each(("12.4", ""), ("12.5", "case 1 (Z CAM fade): confirmed by GUS at 13.5 and ANN at 13.6"))

    expect run_after_level(level, ["gus 07T20:50 13.5", "ann 07T20:55 13.6"]).join("; ") == expected
  })
}

test "a surprise beyond a widened range is asked about" {
  with_network("cy", () => {
    expect run_after_level("10.0", ["gus 07T20:50 14.8"])
      == requests(:fade, "CY", "GUS,Z CAM,2027-01-07T20:50:00Z,14.8")
  })
}

test "last month's outburst doesn't hide tonight's, though it was never announced" {
  with_network("cy", () => {
    sent = """
      hal,Z Cam,2026-12-20T20:00:00Z,10.0
      ivy,Z Cam,2026-12-20T21:00:00Z,10.0
      joe,Z Cam,2026-12-20T22:00:00Z,10.0
      hal,Z Cam,2026-12-28T20:00:00Z,13.0
      ivy,Z Cam,2026-12-28T21:00:00Z,13.0
      gus,Z Cam,2027-01-07T20:50:00Z,10.0
      ann,Z Cam,2027-01-07T20:55:00Z,10.1
      """

    upload("tonight", sent)
    run_once()
    expect outbox() == ["confirmed by GUS at 10 and ANN at 10.1"]
  })
}

test "an outburst that was first seen five days ago is announced" {
  with_network("ann bob cy dee", () => {
    upload("earlier", lines("bob 10.0, cy 10.0, dee 10.0", age: 120h))
    expect run_in_january("07T21:00", ["gus 07T20:50 10.0", "ann 07T20:55 10.1"])
      == ["case 1 (Z CAM outburst): confirmed by GUS at 10 and ANN at 10.1"]
  })
}

fn r_crb_lines(level: Str, age: Duration) -> Text {
  lines("ivy {level}, joe {level}, kim {level}", age).replace("Z CAM", "R CRB")
}

test "a steady fade is announced, but not an outburst that's over 7 days old" {
  with_network("ann bob cy dee", () => {
    for night, level in ["6.0", "6.4", "6.8", "7.2", "7.6"] {
      upload("night{night}", r_crb_lines(level, age: 24h * (4 - night) + 10m))
    }

    earlier = lines("ivy 10.0, joe 10.0, kim 10.0", age: 168h + 1s)
    upload("z", earlier + lines("gus 10.0", age: 10m) + lines("hal 10.1", age: 5m))
    run_once()
    expect outbox() == ["case 1 (R CRB fade): confirmed by IVY at 7.6 and JOE at 7.6"]
  })
}

test "a fade that's followed every night is announced once, on the night of 7.6" {
  with_network("ann bob cy dee", () => {
    for tenths in 60..=140 by 4 {
      upload("tonight", r_crb_lines(from_tenths(tenths), age: 10m))
      run_once()
      expect outbox().join("; ")
        == if tenths < 76 {
          ""
        } else {
          "case 1 (R CRB fade): confirmed by IVY at 7.6 and JOE at 7.6"
        }

      wait(24h)
    }
  })
}
