// The last 30 days' reports of each star.
part of desk

pub fn is_worth_screening(report: Report, roster: Roster, now: Moment) -> Bool {
  policy.is_recent(report.at, now) and roster.stars.has(report.star)
}

fn arrivals_by_star(reports: [Report], roster: Roster, now: Moment) -> ReportsByStar {
  claim every star, arrived in result {
    every report in arrived { report.star == star and reports.has(report) }
  }

  claim every report in reports {
    holds(result, report) or not is_worth_screening(report, roster, now)
  }

  reports.filter(report => is_worth_screening(report, roster, now)).group_by(report => report.star)
}

// Passes on all of a star's reports, without copying its history unless some are waiting.
fn Desk.with_reports<T: Owned>(
  self,
  star: StarName,
  waiting: ReportsByStar,
  judge: fn([Report]) -> T,
) -> T {
  if waiting.get(star) is some(more) { judge(@history[star] + more) } else { judge(@history[star]) }
}

fn Desk.forget_old(edit self, now: Moment) {
  claim keep_their_ranges(old @events, @events)
  claim every report: Report {
    holds(@history, report) == (holds(old @history, report) and now - report.at <= 720h)
  }

  for topic, edit event in @events { event.keep_old(@history[topic.star], now) }

  for _, edit known in @history {
    invariant every report: Report {
      holds(@history, report)
        == (holds(old @history, report) and (_rest.has(report.star) or now - report.at <= 720h))
    }

    known.retain(report => now - report.at <= policy.recent_for)
  }
}

// Adds reports to their stars' histories, and returns the ones that are both new and fresh.
fn Desk.remember_all(edit self, arrivals: ReportsByStar, now: Moment) -> List<Report> {
  proved require every star, arrived in arrivals {
    every report in arrived { report.star == star }
  }

  claim every report in result { holds(arrivals, report) and now - report.at <= 12h }
  claim every report: Report {
    if holds(arrivals, report) and is_news(report, old @history, now) { result.has(report) }
  }

  claim every report: Report {
    holds(@history, report) == (holds(old @history, report) or holds(arrivals, report))
  }

  var fresh = List<Report>()
  for star, arrived in arrivals {
    invariant every report: Report {
      holds(@history, report)
        == (holds(old @history, report) or (holds(arrivals, report) and not _rest.has(report.star)))
    }

    invariant every report: Report {
      if holds(arrivals, report) and is_news(report, old @history, now) {
        _rest.has(report.star) or fresh.has(report)
      }
    }

    fresh.append(@remember(star, arrived).filter(report => policy.is_fresh(report.at, now)))
  }

  fresh
}

// Adds reports to a star's history, and returns the ones that are new.
fn Desk.remember(edit self, star: StarName, arrived: [Report]) -> List<Report> {
  proved require every report in arrived { report.star == star }

  claim every report in result { arrived.has(report) }
  claim every report in arrived { result.has(report) or holds(old @history, report) }
  claim every report: Report {
    holds(@history, report) == (holds(old @history, report) or arrived.has(report))
  }

  edit known = @history.get_or_insert(star, [])
  var seen = Set.of(known), added = List<Report>()
  for report in arrived {
    if seen.add(report) { added.push(report) }
  }

  known.extend(added)
  added
}
