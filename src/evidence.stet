// Whether a star's reports confirm a surprise or refute it.
import json { Json }
import ./owners { Owners }
import ./policy
import ./range { Direction, Range }
import ./report { Magnitude, Report }

// Every announcement holds one of these, and only this module can make one.
pub type Confirmation { pub readonly first: Report, pub readonly second: Report }
  claim @first.observer != @second.observer
  // Both are measurements and not limits, and they're within half a magnitude of each other.
  claim @first.reading is :measured(a) and @second.reading is :measured(b) and -0.5 <= a - b <= 0.5

pub Confirmation is Json

// The spec functions here state the rules without the code's helpers or the policy's numbers, so
// that a slip in those breaks a proof.

// Whether it's a measurement from the window, and well outside the range in that direction.
pub spec fn is_evidence(report: Report, range: Range, direction: Direction, now: Moment) -> Bool {
  :measured(magnitude) = report.reading else return false
  is_outside = match direction {
    :outburst => range.brightest - magnitude >= 0.5
    :fade => magnitude - range.faintest >= 0.5
  }

  is_outside and -5m <= now - report.at <= 24h
}

pub spec fn comes_after(at: Moment, last_end: Moment?) -> Bool {
  ended = last_end else return true
  at > ended
}

spec fn agree(a: Report, b: Report) -> Bool {
  a.reading is :measured(one) and b.reading is :measured(other) and -0.5 <= one - other <= 0.5
}

pub spec fn has_confirmation(
  reports: [Report],
  owners: Owners,
  range: Range,
  direction: Direction,
  last_end: Moment?,
  now: Moment,
) -> Bool {
  any a in reports {
    any b in reports {
      is_evidence(a, range, direction, now)
        and is_evidence(b, range, direction, now)
        and comes_after(a.at, last_end)
        and comes_after(b.at, last_end)
        and range.is_surprise(direction, a.reading)
        and owners.differ(a.observer, b.observer)
        and agree(a, b)
    }
  }
}

spec fn is_against(report: Report, range: Range, direction: Direction) -> Bool {
  match (direction, report.reading) {
    (:outburst, :measured(seen) | :fainter_than(seen)) => range.brightest - seen < 0.5
    (:fade, :measured(seen)) => seen - range.faintest < 0.5
    else => false
  }
}

pub spec fn has_refutation(
  reports: [Report],
  owners: Owners,
  range: Range,
  direction: Direction,
  since: Moment,
) -> Bool {
  any a in reports {
    any b in reports {
      is_against(a, range, direction)
        and is_against(b, range, direction)
        and owners.differ(a.observer, b.observer)
        and a.at >= since
        and b.at >= since
    }
  }
}

// Whether a report is dated up to the end of the last event, and so can be no part of the next.
pub fn is_spent(report: Report, last_end: Moment?) -> Bool {
  claim result == not comes_after(report.at, last_end)

  last_end is some(ended) and report.at <= ended
}

fn supports(report: Report, range: Range, direction: Direction, now: Moment) -> Bool {
  claim result == is_evidence(report, range, direction, now)

  report.reading is :measured(magnitude)
    and range.is_unusual(direction, magnitude)
    and policy.is_in_window(report.at, now)
}

fn magnitude_of(report: Report) -> Magnitude {
  :measured(magnitude) = report.reading else panic("only a measurement supports a surprise")
  magnitude
}

fn confirms(one: Report, other: Report, owners: Owners) -> Bool {
  gap = magnitude_of(one) - magnitude_of(other)
  owners.differ(one.observer, other.observer) and gap.abs() <= policy.tolerance
}

// Finds a surprising measurement, and another observer's that agrees with it.
pub fn find_confirmation(
  reports: [Report],
  owners: Owners,
  range: Range,
  direction: Direction,
  last_end: Moment?,
  now: Moment,
) -> Confirmation? {
  claim if result is some(found) {
    range.is_surprise(direction, found.first.reading)
      and owners.differ(found.first.observer, found.second.observer)
      and every used in [found.first, found.second] {
        reports.has(used)
          and is_evidence(used, range, direction, now)
          and comes_after(used.at, last_end)
      }
  }

  // If any two would do, a confirmation is found.
  claim (result is not none) == has_confirmation(reports, owners, range, direction, last_end, now)

  support = reports.filter(report => {
    supports(report, range, direction, now) and not is_spent(report, last_end)
  })

  surprises = support.filter(report => range.is_surprise(direction, report.reading))
  if find_pair(surprises, owners) is some(found) { return found }

  // The other measurement is milder than any surprise, so it's closest to the mildest one.
  first = try surprises.min_by(report => range.excess(direction, magnitude_of(report)))
  second = try support.first_where(report => confirms(first, report, owners))
  Confirmation { first, second }
}

fn find_pair(measurements: [Report], owners: Owners) -> Confirmation? {
  proved require every report in measurements { report.reading is :measured(_) }

  claim match result {
    some(found) => {
      measurements.has(found.first)
        and measurements.has(found.second)
        and owners.differ(found.first.observer, found.second.observer)
    }
    none => every a in measurements {
      every b in measurements { not owners.differ(a.observer, b.observer) or not agree(a, b) }
    }
  }

  // A camera can send thousands of measurements a night, so we don't try every pair. Between any
  // two that would do, the observer changes somewhere, and those neighbors are at least as close.
  sorted = measurements.sorted_by(report => magnitude_of(report))
  for index in 1..sorted.size {
    invariant every j in 0..min(index, sorted.size) {
      every i in 0..j {
        not owners.differ(sorted[i].observer, sorted[j].observer)
          or magnitude_of(sorted[j]) - magnitude_of(sorted[i]) > 0.5
      }
    }

    first = sorted[index - 1]
    second = sorted[index]
    if confirms(first, second, owners) { return Confirmation { first, second } }
  }

  none
}

// Whether two different observers have looked since the surprise, and found nothing unusual.
pub fn is_refuted(
  reports: [Report],
  owners: Owners,
  range: Range,
  direction: Direction,
  since: Moment,
) -> Bool {
  claim result == has_refutation(reports, owners, range, direction, since)

  against = reports.filter(report => {
    report.at >= since and range.counts_against(direction, report.reading)
  })

  against.any(report => owners.differ(report.observer, against[0].observer))
}
