// A star's recent range, and what a reading says when it's compared with one.
import ./policy
import ./report { Magnitude, Magnitudes, ObserverCode, Reading, Report }

pub data Range { brightest: Magnitude, faintest: Magnitude }

pub type Direction = outburst | fade

// Works out a star's range from its reports. The ones that are still in the window are left out,
// or a surprise would widen the range that it's compared with.
//
// Each end is the furthest that two different observers reached, so that one person's slips can't
// hide a real outburst. A limit shows that the star was at least that faint, so it counts toward
// the faint end alone.
pub fn recent_range(reports: [Report], listed: Range, now: Moment) -> Range {
  var brightest = Map<ObserverCode, Magnitude>(), faintest = Map<ObserverCode, Magnitude>()
  for report in reports {
    if not policy.is_recent(report.at, now) or policy.is_in_window(report.at, now) { continue }

    if report.reading is :measured(magnitude) {
      edit record = brightest.get_or_insert(report.observer, magnitude)
      record = min(record, magnitude)
    }

    if report.reading is :measured(magnitude) | :fainter_than(magnitude) {
      edit record = faintest.get_or_insert(report.observer, magnitude)
      record = max(record, magnitude)
    }
  }

  var bright_ends = brightest.values(), faint_ends = faintest.values()
  if bright_ends.size < policy.observers_for_range {
    // The list stands in for two observers, so the reports can only widen its range.
    bright_ends.grow_by(2, listed.brightest)
    faint_ends.grow_by(2, listed.faintest)
  }

  bright_ends.sort()
  faint_ends.sort()
  Range { brightest: bright_ends[1], faintest: faint_ends[faint_ends.size - 2] }
}

// How far a magnitude is outside the range in that direction. It's negative if it isn't.
pub fn Range.excess(self, direction: Direction, magnitude: Magnitude) -> Magnitudes {
  match direction {
    :outburst => @brightest - magnitude
    :fade => magnitude - @faintest
  }
}

pub fn Range.is_surprise(self, direction: Direction, reading: Reading) -> Bool {
  // A star that was too faint to see never suggests an outburst.
  claim if result and direction is :outburst { reading is :measured(_) }
  claim result == match (direction, reading) {
    (:outburst, :measured(seen)) => @brightest - seen >= 1
    (:fade, :measured(seen) | :fainter_than(seen)) => seen - @faintest >= 1
    else => false
  }

  match reading {
    :measured(magnitude) => @excess(direction, magnitude) >= policy.surprise_margin
    :fainter_than(limit) => direction is :fade and @excess(:fade, limit) >= policy.surprise_margin
    :unable => false
  }
}
