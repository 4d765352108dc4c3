// A star's recent range, and what a reading says when it's compared with one.
import ./owners { Owners }
import ./policy
import ./report { Magnitude, Magnitudes, ObserverCode, Reading, Report }

pub data Range { brightest: Magnitude, faintest: Magnitude }

pub type Direction = outburst | fade

pub fn Direction.opposite(self) -> Direction {
  if self is :outburst { :fade } else { :outburst }
}

pub spec fn Range.takes_in(self, other: Range) -> Bool {
  @brightest <= other.brightest and other.faintest <= @faintest
}

// Whether a star with that listed range may be judged by this one.
pub spec fn Range.fits(self, listed: Range) -> Bool { listed.takes_in(self) or @takes_in(listed) }

pub fn Range.stretched(self, listed: Range) -> Range {
  claim result.takes_in(listed) and result.takes_in(self)
  claim every other: Range {
    if other.takes_in(listed) and other.takes_in(self) { other.takes_in(result) }
  }

  Range { brightest: min(@brightest, listed.brightest), faintest: max(@faintest, listed.faintest) }
}

// If the range reaches outside the listed one at either end, widens it to take in all of that.
pub fn Range.widened(self, listed: Range) -> Range {
  claim result.fits(listed) and result.takes_in(self)

  // It's no wider than it has to be, or it would hide a real surprise.
  claim every other: Range {
    if other.fits(listed) and other.takes_in(self) { other.takes_in(result) }
  }

  if listed.brightest <= @brightest and @faintest <= listed.faintest { return self }
  @stretched(listed)
}

// The range to judge a star by, given its reports.
pub fn recent_range(reports: [Report], owners: Owners, listed: Range, now: Moment) -> Range {
  claim result.fits(listed)

  // Coming back to the quiet level from a range outside it is never a surprise.
  claim every quiet: Magnitude {
    if listed.brightest <= quiet <= listed.faintest and not listed.takes_in(result) {
      not result.is_surprise(:outburst, :measured(quiet))
        and not result.is_surprise(:fade, :measured(quiet))
    }
  }

  // The range doesn't follow an outburst or a fade, or the star would never get far from it.
  claim result.brightest >= listed.brightest
    or is_backed(:measured(result.brightest), reports, listed, now)
  claim result.faintest <= listed.faintest
    or is_backed(:measured(result.faintest), reports, listed, now)
    or is_backed(:fainter_than(result.faintest), reports, listed, now)

  reported_range(reports, owners, listed, now).widened(listed)
}

// Whether somebody sent that reading, other than as an outburst or a fade in the last 7 days.
spec fn is_backed(reading: Reading, reports: [Report], listed: Range, now: Moment) -> Bool {
  is_change = match reading {
    :measured(seen) => listed.brightest - seen >= 0.5 or seen - listed.faintest >= 0.5
    :fainter_than(limit) => limit - listed.faintest >= 0.5
    :unable => false
  }

  any report in reports {
    report.reading == reading and (not is_change or now - report.at > 168h)
  }
}

// Works out a star's range from its reports. The ones that are still in the window are left out,
// or a surprise would widen the range that it's compared with. So are those of an outburst or a
// fade that's over, or it would hide the next one, and those of one that's still new, or the range
// would follow a steady change.
//
// Each end is the furthest that two different observers reached, so that one person's slips can't
// hide a real outburst. A limit shows that the star was at least that faint, so it counts toward
// the faint end alone.
fn reported_range(reports: [Report], owners: Owners, listed: Range, now: Moment) -> Range {
  over = Direction.all.filter_map(direction => find_over(reports, owners, listed, direction, now))
  var brightest = Map<ObserverCode, Magnitude>(), faintest = Map<ObserverCode, Magnitude>()
  var saw_what_is_left_out = Set<ObserverCode>()
  for report in reports {
    invariant every _, end in brightest { is_backed(:measured(end), reports, listed, now) }
    invariant every _, end in faintest {
      is_backed(:measured(end), reports, listed, now)
        or is_backed(:fainter_than(end), reports, listed, now)
    }

    if not policy.is_recent(report.at, now) { continue }
    if is_unsettled(report, listed, now) or over.any(past => past.includes(report, listed)) {
      saw_what_is_left_out.add(owners.owner(report.observer))
      continue
    }

    if policy.is_in_window(report.at, now) { continue }

    observer = owners.owner(report.observer)
    if report.reading is :measured(magnitude) {
      edit record = brightest.get_or_insert(observer, magnitude)
      record = min(record, magnitude)
    }

    if report.reading is :measured(magnitude) | :fainter_than(magnitude) {
      edit record = faintest.get_or_insert(observer, magnitude)
      record = max(record, magnitude)
    }
  }

  var bright_ends = brightest.values(), faint_ends = faintest.values()
  if bright_ends.size < policy.observers_for_range or saw_what_is_left_out.size >= 2 {
    // The list stands in for two observers, so the reports can only widen its range.
    bright_ends.grow_by(2, listed.brightest)
    faint_ends.grow_by(2, listed.faintest)
  }

  bright_ends.sort()
  faint_ends.sort()
  Range { brightest: bright_ends[1], faintest: faint_ends[faint_ends.size - 2] }
}

// Whether it's a reading of an outburst or a fade that has left the window, but only lately.
fn is_unsettled(report: Report, listed: Range, now: Moment) -> Bool {
  policy.window < now - report.at <= policy.unsettled_for
    and (listed.is_outside(:outburst, report.reading) or listed.is_outside(:fade, report.reading))
}

// Whatever was seen outside the listed range in that direction, before that time, is over.
data Over { direction: Direction, before: Moment }

fn Over.includes(self, report: Report, listed: Range) -> Bool {
  report.at < @before and listed.is_outside(@direction, report.reading)
}

// Finds the latest time since which two different observers have seen nothing unusual.
fn find_over(
  reports: [Report],
  owners: Owners,
  listed: Range,
  direction: Direction,
  now: Moment,
) -> Over? {
  var against = List<read Report>()
  for report in reports {
    if policy.is_recent(report.at, now) and listed.counts_against(direction, report.reading) {
      against.push(report)
    }
  }

  latest = try against.max_by(report => report.at)
  others = against.filter(report => owners.differ(report.observer, latest.observer))
  Over { direction, before: try others.map(report => report.at).max() }
}

// How far a magnitude is outside the range in that direction. It's negative if it isn't.
pub fn Range.excess(self, direction: Direction, magnitude: Magnitude) -> Magnitudes {
  match direction {
    :outburst => @brightest - magnitude
    :fade => magnitude - @faintest
  }
}

// Whether a magnitude is unusual enough to agree with the mildest possible surprise.
pub fn Range.is_unusual(self, direction: Direction, magnitude: Magnitude) -> Bool {
  @excess(direction, magnitude) >= policy.surprise_margin - policy.tolerance
}

// Whether a reading shows that the star is unusual. A limit can only show that of a fade.
pub fn Range.is_outside(self, direction: Direction, reading: Reading) -> Bool {
  match reading {
    :measured(magnitude) => @is_unusual(direction, magnitude)
    :fainter_than(limit) => direction is :fade and @is_unusual(direction, limit)
    :unable => false
  }
}

pub fn Range.counts_against(self, direction: Direction, reading: Reading) -> Bool {
  match reading {
    :measured(magnitude) => not @is_unusual(direction, magnitude)
    // A limit rules out an outburst only if the observer would have seen one. It can't rule out a
    // fade, since the star may be any amount fainter.
    :fainter_than(limit) => direction is :outburst and not @is_unusual(direction, limit)
    :unable => false
  }
}

// Whether a reading shows that the star isn't beyond that end at all. A limit can only show that of
// the bright end.
pub fn Range.is_back(self, direction: Direction, reading: Reading) -> Bool {
  match reading {
    :measured(magnitude) => @excess(direction, magnitude) <= 0
    :fainter_than(limit) => direction is :outburst and @excess(direction, limit) <= 0
    :unable => false
  }
}

pub fn Range.is_surprise(self, direction: Direction, reading: Reading) -> Bool {
  // A star that was too faint to see never suggests an outburst.
  claim if result and direction is :outburst { reading is :measured(_) }
  claim result == match (direction, reading) {
    (:outburst, :measured(seen)) => @brightest - seen >= 1
    (:fade, :measured(seen) | :fainter_than(seen)) => seen - @faintest >= 1
    else => false
  }

  match reading {
    :measured(magnitude) => @excess(direction, magnitude) >= policy.surprise_margin
    :fainter_than(limit) => direction is :fade and @excess(:fade, limit) >= policy.surprise_margin
    :unable => false
  }
}
