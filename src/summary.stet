// Sums up any number of an event's sightings, in a fixed space.
import bytes { Bytes }
import ./evidence { Confirmation }
import ./range { Direction }
import ./report { Report }

pub type Summary {
  pub readonly direction: Direction,
  pub readonly first_seen: Moment,
  pub readonly last_seen: Moment,
  pub readonly furthest: Report,  // The furthest measurement, which may be a slip.
  pub readonly peak: Report,      // The furthest that anybody else made.
}
  // Two different observers' measurements reached the peak, so it's never a limit.
  claim @furthest.observer != @peak.observer
  claim @furthest.reading is :measured(_) and @peak.reading is :measured(_)
  claim not is_further(@peak, @furthest, @direction)
  claim @first_seen <= @last_seen

pub Summary is Bytes

// Begins with the two measurements that were announced.
pub fn Summary.new(direction: Direction, announced: Confirmation) -> Summary {
  Confirmation { first, second } = announced
  (furthest, peak) = if is_further(second, first, direction) {
    (second, first)
  } else {
    (first, second)
  }

  Summary {
    direction,
    first_seen: min(first.at, second.at),
    last_seen: max(first.at, second.at),
    furthest,
    peak,
  }
}

// Whether a sighting is within the dates, and only beyond the peak if it's by that one observer.
pub spec fn Summary.covers(self, sighting: Report) -> Bool {
  bound = if sighting.observer == @furthest.observer { @furthest } else { @peak }
  @first_seen <= sighting.at <= @last_seen and match (@direction, sighting.reading, bound.reading) {
    (:outburst, :measured(seen), :measured(limit)) => seen >= limit
    (:fade, :measured(seen), :measured(limit)) => seen <= limit
    else => true
  }
}

// Sightings may be added in any order, and more than once.
pub fn Summary.add(edit self, sighting: Report) {
  claim @covers(sighting)
  claim every earlier: Report { @covers(earlier) or not (old self).covers(earlier) }

  @first_seen = min(@first_seen, sighting.at)
  @last_seen = max(@last_seen, sighting.at)
  if is_further(sighting, @furthest, @direction) {
    if sighting.observer != @furthest.observer { @peak = @furthest }
    @furthest = sighting
  } else if is_further(sighting, @peak, @direction) and sighting.observer != @furthest.observer {
    @peak = sighting
  }
}

// Whether both are measurements, and the first is further in that direction.
fn is_further(one: Report, other: Report, direction: Direction) -> Bool {
  (:measured(a), :measured(b)) = (one.reading, other.reading) else return false
  match direction {
    :outburst => a < b
    :fade => a > b
  }
}
