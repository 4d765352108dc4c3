// Sums up any number of an event's sightings, in a fixed space.
import bytes { Bytes }
import ./evidence { Confirmation }
import ./owners { Owners }
import ./range { Direction }
import ./report { Report }

// It keeps three codes' furthest measurements, since the list may later say that any two codes are
// one observer's.
pub type Summary {
  pub readonly direction: Direction,
  pub readonly first_seen: Moment,
  pub readonly last_seen: Moment,
  pub readonly furthest: Report,  // The furthest measurement, which may be a slip.
  pub readonly second: Report,    // The furthest under any other code.
  pub readonly third: Report? = none,
}
  // These are all measurements, so the peak is never a limit.
  claim @furthest.observer != @second.observer
  claim @furthest.reading is :measured(_) and @second.reading is :measured(_)
  claim not is_further(@second, @furthest, @direction)
  claim if @third is some(last) {
    last.observer != @furthest.observer
      and last.observer != @second.observer
      and last.reading is :measured(_)
      and not is_further(last, @second, @direction)
  }
  claim @first_seen <= @last_seen

// Before an observer could have two codes, `second` was always the peak, and was called that. It's
// still saved under that name, so that old states open.
pub Summary is Bytes { second as "peak" }

// Begins with the two measurements that were announced.
pub fn Summary.new(direction: Direction, announced: Confirmation) -> Summary {
  Confirmation { first, second } = announced
  (furthest, other) = if is_further(second, first, direction) {
    (second, first)
  } else {
    (first, second)
  }

  Summary {
    direction,
    first_seen: min(first.at, second.at),
    last_seen: max(first.at, second.at),
    furthest,
    second: other,
  }
}

// Whether a sighting is within the dates, and no further than what's kept for its code, or if
// nothing is, than the third.
pub spec fn Summary.covers(self, sighting: Report) -> Bool {
  bound: Report? = if sighting.observer == @furthest.observer {
    @furthest
  } else if sighting.observer == @second.observer {
    @second
  } else {
    @third
  }

  @first_seen <= sighting.at <= @last_seen
    and match (@direction, sighting.reading, bound?.reading) {
      (:outburst, :measured(seen), some(:measured(limit))) => seen >= limit
      (:fade, :measured(seen), some(:measured(limit))) => seen <= limit
      else => sighting.reading is not :measured(_)
    }
}

// Sightings may be added in any order, and more than once.
pub fn Summary.add(edit self, sighting: Report) {
  claim @covers(sighting)
  claim every earlier: Report { @covers(earlier) or not (old self).covers(earlier) }

  @first_seen = min(@first_seen, sighting.at)
  @last_seen = max(@last_seen, sighting.at)
  if sighting.reading is not :measured(_) { return }

  if sighting.observer == @furthest.observer {
    if is_further(sighting, @furthest, @direction) { @furthest = sighting }
  } else if is_further(sighting, @second, @direction) {
    if sighting.observer != @second.observer { @third = @second }
    @second = sighting
    if is_further(@second, @furthest, @direction) { swap(edit @furthest, edit @second) }
  } else if sighting.observer != @second.observer {
    if @third is some(last) and not is_further(sighting, last, @direction) { return }
    @third = sighting
  }
}

// The furthest that two observers reached. If an edit to the list has left only one observer, it's
// the furthest that both their codes did.
pub fn Summary.peak(self, owners: Owners) -> Report {
  // Only one observer measured anything further.
  claim every sighting: Report {
    if @covers(sighting) and is_further(sighting, result, @direction) {
      not owners.differ(sighting.observer, @furthest.observer)
    }
  }

  if owners.differ(@furthest.observer, @second.observer) { @second } else { @third else @second }
}

// Whether both are measurements, and the first is further in that direction.
fn is_further(one: Report, other: Report, direction: Direction) -> Bool {
  (:measured(a), :measured(b)) = (one.reading, other.reading) else return false
  match direction {
    :outburst => a < b
    :fade => a > b
  }
}
