// One outburst or fade, from its announcement until the star is back or has been lost.
import bytes { Bytes }
import ./evidence
import ./notice { Announcement, Ending, EndReason, Subject }
import ./policy
import ./range { Range }
import ./report { Report }
import ./summary { Summary }

pub type Event {
  pub readonly about: Subject,
  pub readonly range: Range,
  pub readonly announced_at: Moment,
  pub readonly last_end: Moment?,  // When the star's previous event in this direction ended.
  // The two sightings that were announced, and those that are too old for the desk to keep. The
  // others can't be added yet, since late reports may show that they came after the end.
  pub readonly kept: Summary,
}

pub Event is Bytes

pub fn Event.new(
  announcement: Announcement,
  range: Range,
  last_end: Moment?,
  now: Moment,
) -> Event {
  Announcement { about, measurements } = announcement
  Event { about, range, announced_at: now, last_end, kept: Summary.new(about.kind, measurements) }
}

fn Event.is_sighting(self, report: Report) -> Bool {
  @range.is_outside(@about.kind, report.reading)
    and @announced_at - report.at <= policy.window
    and not evidence.is_spent(report, @last_end)
}

// Whether the report could be half of a return.
fn Event.is_back(self, report: Report, now: Moment) -> Bool {
  @range.is_back(@about.kind, report.reading)
    and policy.is_recent(report.at, now)
    and report.at - @announced_at > policy.clock_slack
    and report.at > @kept.last_seen  // This only matters if the clock has been set back.
}

// Given the star's reports, keeps what it needs of the ones that the desk is about to forget.
pub fn Event.keep_old(edit self, reports: [Report], now: Moment) {
  for report in reports {
    if now - report.at > policy.recent_for and @is_sighting(report) { @kept.add(report) }
  }
}

// Given the star's reports, returns the ending if it hasn't been sighted for too long.
pub fn Event.lost(self, reports: [Report], now: Moment) -> Ending? {
  var latest = @kept.last_seen
  for report in reports {
    if report.at > latest and @is_sighting(report) { latest = report.at }
  }

  if now - latest <= policy.lost_after { return none }
  @ending(:lost, latest + policy.lost_after, reports)
}

// Given the star's reports, returns the ending if two observers have seen it back.
pub fn Event.returned(self, reports: [Report], now: Moment) -> Ending? {
  @ending(:returned, try @return_date(reports, now), reports)
}

fn Event.return_date(self, reports: [Report], now: Moment) -> Moment? {
  var back = reports.filter(report => @is_back(report, now))
  var sighted = reports.filter_map(report => if @is_sighting(report) { report.at } else { none })
  back.sort_by(report => report.at)
  sighted.sort()

  // Between any two that would do, the observer changes somewhere, and those neighbors do too.
  for index in 1..back.size {
    first = back[index - 1]
    second = back[index]
    if first.observer != second.observer and not has_any_within(sighted, first.at, second.at) {
      return second.at
    }
  }

  none
}

fn has_any_within(sorted: [Moment], from: Moment, until: Moment) -> Bool {
  sorted.get(sorted.partition_point(at => at < from)) is some(next) and next <= until
}

fn Event.ending(self, reason: EndReason, ended: Moment, reports: [Report]) -> Ending {
  var seen = copy @kept
  for report in reports {
    if report.at <= ended and @is_sighting(report) { seen.add(report) }
  }

  Summary { first_seen, last_seen, peak, .. } = seen
  Ending { about: @about, reason, first_seen, last_seen, ended, peak: peak.reading }
}
