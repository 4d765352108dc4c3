// One outburst or fade, from its announcement until the star is back or has been lost.
import bytes { Bytes }
import ./evidence
import ./notice { Announcement, Ending, EndReason, Subject }
import ./owners { Owners }
import ./policy
import ./range { Range }
import ./report { ObserverCode, Report }
import ./summary { Summary }

pub type Event {
  pub readonly about: Subject,
  pub readonly range: Range,
  pub readonly announced_at: Moment,
  pub readonly last_end: Moment?,  // When the star's previous event in this direction ended.
  // The two sightings that were announced, and those that are too old for the desk to keep. The
  // others can't be added yet, since late reports may show that they came after the end.
  pub readonly kept: Summary,
  pub readonly listed: Range? = none,  // The star's, by the last list that had it.
}
  claim @kept.direction == @about.kind
  claim if @last_end is some(ended) { @kept.first_seen > ended }

pub Event is Bytes

pub fn Event.new(
  announcement: Announcement,
  range: Range,
  listed: Range?,
  last_end: Moment?,
  now: Moment,
) -> Event {
  proved require evidence.comes_after(announcement.measurements.first.at, last_end)
  proved require evidence.comes_after(announcement.measurements.second.at, last_end)

  Announcement { about, measurements } = announcement
  kept = Summary.new(about.kind, measurements)
  Event { about, range, announced_at: now, last_end, kept, listed }
}

// Goes by that listed range from now on, and returns whether that changed anything.
pub fn Event.follow_list(edit self, listed: Range) -> Bool {
  was = (@range, @listed)
  (@range, @listed) = (@range.widened(listed), listed)
  (@range, @listed) != was
}

pub fn Event.stretched_range(self) -> Range { @range.stretched(@listed else @range) }

// An event may be a jump within the listed range, so its first day goes by its own range.
fn Event.range_for(self, report: Report) -> Range {
  if report.at - @announced_at > policy.stretched_after { @stretched_range() } else { @range }
}

// The spec functions here state the rules without the code's helpers or the policy's numbers.

// The range that a report is judged by as well as the event's own, if there's another.
spec fn Event.second_range(self, report: Report) -> Range {
  if report.at - @announced_at > 24h { @listed else @range } else { @range }
}

spec fn Event.is_sighted_by(self, report: Report) -> Bool {
  second = @second_range(report)
  is_outside = match (@about.kind, report.reading) {
    (:outburst, :measured(seen)) =>
      @range.brightest - seen >= 0.5 and second.brightest - seen >= 0.5
    (:fade, :measured(seen) | :fainter_than(seen)) =>
      seen - @range.faintest >= 0.5 and seen - second.faintest >= 0.5
    else => false
  }

  is_outside and @announced_at - report.at <= 24h and evidence.comes_after(report.at, @last_end)
}

spec fn Event.is_shown_back_by(self, report: Report, now: Moment) -> Bool {
  second = @second_range(report)
  is_inside = match (@about.kind, report.reading) {
    (:outburst, :measured(seen) | :fainter_than(seen)) =>
      seen >= @range.brightest or seen >= second.brightest
    (:fade, :measured(seen)) => seen <= @range.faintest or seen <= second.faintest
    else => false
  }

  is_inside
    and -5m <= now - report.at <= 720h
    and report.at - @announced_at > 5m
    and report.at > @kept.last_seen
}

spec fn Event.is_return(
  self,
  a: Report,
  b: Report,
  reports: [Report],
  owners: Owners,
  now: Moment,
) -> Bool {
  @is_shown_back_by(a, now)
    and @is_shown_back_by(b, now)
    and owners.differ(a.observer, b.observer)
    and a.at <= b.at
    and every seen in reports { not (@is_sighted_by(seen) and a.at <= seen.at <= b.at) }
}

// Whether that's the earliest date of a return, or is none and there's no return.
pub spec fn Event.is_first_return(
  self,
  date: Moment?,
  reports: [Report],
  owners: Owners,
  now: Moment,
) -> Bool {
  is_earliest = every a in reports {
    every b in reports {
      not @is_return(a, b, reports, owners, now) or (date is some(at) and at <= b.at)
    }
  }

  is_earliest
    and (date is none or any a in reports {
      any b in reports { @is_return(a, b, reports, owners, now) and b.at == date }
    })
}

pub spec fn Event.is_lost(self, reports: [Report], now: Moment) -> Bool {
  now - @kept.last_seen > 168h
    and every report in reports { now - report.at > 168h or not @is_sighted_by(report) }
}

// Whether that's the date of the latest sighting up to the end.
spec fn Event.is_last_seen(self, date: Moment, ended: Moment, reports: [Report]) -> Bool {
  is_sighted = any report in reports { @is_sighted_by(report) and report.at == date }
  @kept.last_seen <= date <= ended
    and (is_sighted or date == @kept.last_seen)
    and every report in reports { not (@is_sighted_by(report) and date < report.at <= ended) }
}

// An ending is about its event, comes after the last one, and has no limit as its peak.
pub spec fn Event.can_end_with(self, ending: Ending) -> Bool {
  ending.about == @about
    and evidence.comes_after(ending.first_seen, @last_end)
    and ending.first_seen <= ending.last_seen <= ending.ended
    and ending.peak is :measured(_)
}

fn Event.is_sighting(self, report: Report) -> Bool {
  claim result == @is_sighted_by(report)

  @range_for(report).is_outside(@about.kind, report.reading)
    and @announced_at - report.at <= policy.window
    and not evidence.is_spent(report, @last_end)
}

// Whether the report could be half of a return.
fn Event.is_back(self, report: Report, now: Moment) -> Bool {
  claim result == @is_shown_back_by(report, now)

  @range_for(report).is_back(@about.kind, report.reading)
    and policy.is_recent(report.at, now)
    and report.at - @announced_at > policy.clock_slack
    and report.at > @kept.last_seen  // This only matters if the clock has been set back.
}

// Given the star's reports, keeps what it needs of the ones that the desk is about to forget.
pub fn Event.keep_old(edit self, reports: [Report], now: Moment) {
  claim every report in reports {
    if now - report.at > 720h and @is_sighted_by(report) { @kept.covers(report) }
  }

  for report in reports {
    if now - report.at > policy.recent_for and @is_sighting(report) { @kept.add(report) }
  }
}

// Given the star's reports, returns the ending if it hasn't been sighted for too long.
pub fn Event.lost(self, reports: [Report], owners: Owners, now: Moment) -> Ending? {
  claim (result is not none) == @is_lost(reports, now)
  claim if result is some(ending) {
    @can_end_with(ending) and ending.reason is :lost and ending.ended - ending.last_seen == 168h
  }

  var latest = @kept.last_seen
  for index, report in reports {
    invariant @is_last_seen(latest, latest, reports)
    invariant every done in reports[..index] { done.at <= latest or not @is_sighted_by(done) }

    if report.at > latest and @is_sighting(report) { latest = report.at }
  }

  if now - latest <= policy.lost_after { return none }
  @ending(:lost, latest + policy.lost_after, reports, owners)
}

// Given the star's reports, returns the ending if two observers have seen it back.
pub fn Event.returned(self, reports: [Report], owners: Owners, now: Moment) -> Ending? {
  claim @is_first_return(result?.ended, reports, owners, now)
  claim if result is some(ending) { @can_end_with(ending) and ending.reason is :returned }

  // Whatever one observer sends, it takes somebody else's report since the announcement.
  claim every alone: ObserverCode {
    result is none or any report in reports {
      owners.differ(report.observer, alone) and report.at > @announced_at
    }
  }

  @ending(:returned, try @return_date(reports, owners, now), reports, owners)
}

fn Event.return_date(self, reports: [Report], owners: Owners, now: Moment) -> Moment? {
  claim @is_first_return(result, reports, owners, now)

  var back = reports.filter(report => @is_back(report, now))
  var sighted = reports.filter_map(report => if @is_sighting(report) { report.at } else { none })
  back.sort_by(report => report.at)
  sighted.sort()
  prove every report in reports { sighted.has(report.at) or not @is_sighted_by(report) }
  prove every report in reports { back.has(report) or not @is_shown_back_by(report, now) }

  // Between any two that would do, the observer changes somewhere, and those neighbors do too.
  for index in 1..back.size {
    invariant every j in 0..min(index, back.size) {
      every i in 0..j { not @is_return(back[i], back[j], reports, owners, now) }
    }

    first = back[index - 1]
    second = back[index]
    if owners.differ(first.observer, second.observer)
        and not has_any_within(sighted, first.at, second.at) {
      prove every a in back {
        every b in back {
          second.at <= b.at or not @is_return(a, b, reports, owners, now)
        }
      }

      prove @is_return(first, second, reports, owners, now)
      return second.at
    }
  }

  none
}

fn has_any_within(sorted: [Moment], from: Moment, until: Moment) -> Bool {
  proved require sorted.is_sorted()

  claim result == any at in sorted { from <= at <= until }

  sorted.get(sorted.partition_point(at => at < from)) is some(next) and next <= until
}

fn Event.ending(
  self,
  reason: EndReason,
  ended: Moment,
  reports: [Report],
  owners: Owners,
) -> Ending {
  proved require @kept.last_seen <= ended

  claim @can_end_with(result) and result.reason == reason and result.ended == ended
  claim @is_last_seen(result.last_seen, ended, reports)

  var seen = copy @kept
  for report in reports {
    if report.at <= ended and @is_sighting(report) { seen.add(report) }
  }

  Summary { first_seen, last_seen, .. } = seen
  Ending { about: @about, reason, first_seen, last_seen, ended, peak: seen.peak(owners).reading }
}
