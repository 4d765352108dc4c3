// Takes in reports, and compares the fresh ones with their stars' ranges.
part of desk

// Takes in reports, which may open cases or answer requests, and returns the endings that they
// bring. A report that it already has changes nothing, so it's safe to pass an upload again after a
// crash.
fn Desk.receive(
  edit self,
  reports: [Report],
  waiting: ReportsByStar,
  rechecked: Set<Topic>,
  roster: Roster,
  now: Moment,
) -> List<Notice> {
  // A case that has run out has to lapse first, or a new surprise would revive it.
  proved require every _, case in @cases { now - case.surprise.at <= 24h }
  proved require @ranges_fit(roster)

  // Old observations open no case, keep none open and free no place for another request.
  claim if reports.all(report => now - report.at > 12h) { identical(@cases, old @cases) }

  // Even when they're mixed with fresh ones, no case comes to rest on one.
  claim new_surprises_are_fresh(old @cases, @cases, now)
  claim identical(@ledger, old @ledger)
    and identical(@legacy_announcements, old @legacy_announcements)

  // While an event runs, a reading inside the listed range opens no case, and takes over none.
  claim @takes_no_quiet_surprise(old @cases, roster)

  claim repeats_no_case(old self, self, now)
  claim only_trades_up(old @cases, @cases, roster)
  claim only_ends_events(result, old self, self)
  claim @ranges_fit(roster)

  // Whatever is reported, a case that somebody's equipment could check remains one.
  claim every topic, was in old @cases {
    if cases.can_be_checked(was.surprise, roster.observers) {
      @cases.get(topic) is some(case) and cases.can_be_checked(case.surprise, roster.observers)
    }
  }

  // Every report of a listed star is kept for 30 days, and none is made up.
  claim every report in reports {
    if roster.stars.has(report.star) and -5m <= now - report.at <= 720h { holds(@history, report) }
  }

  claim every report: Report {
    if holds(old @history, report) {
      now - report.at > 720h or holds(@history, report)
    } else {
      reports.has(report) or not holds(@history, report)
    }
  }

  // A new, fresh surprise gets a case, unless it's part of an event that has been announced.
  claim every report in reports {
    if roster.stars.has(report.star) and is_news(report, old @history, now) {
      @has_cases_for(report, waiting, roster, now)
    }
  }

  @forget_old(now)
  arrivals = arrivals_by_star(reports, roster, now)
  fresh = @remember_all(arrivals, now)

  // Old observations leave nothing to screen.
  prove fresh.is_empty() or (reports.has(fresh[0]) and now - fresh[0].at <= 12h)

  // Returns come first, so that one upload can end an event and start the next.
  endings = @end_returned(arrivals, waiting, rechecked, roster.owners, now)
  @screen_all(fresh, waiting, roster, now)
  endings
}

fn Desk.screen_all(
  edit self,
  fresh: [Report],
  waiting: ReportsByStar,
  roster: Roster,
  now: Moment,
) {
  proved require every report in fresh { now - report.at <= 12h }
  proved require @ranges_fit(roster)

  claim @ranges_fit(roster)
  claim if fresh.is_empty() { identical(@cases, old @cases) }
  claim new_surprises_are_fresh(old @cases, @cases, now)
  claim every report in fresh { @has_cases_for(report, waiting, roster, now) }
  claim repeats_no_case(old self, self, now)
  claim only_trades_up(old @cases, @cases, roster)
  claim @takes_no_quiet_surprise(old @cases, roster)

  var ranges = Map<StarName, Range>()
  for index, report in fresh {
    invariant every star, recent in ranges { recent == @range_of(star, waiting, roster, now) }
    invariant every done in fresh[..index] { @has_cases_for(done, waiting, roster, now) }
    invariant new_surprises_are_fresh(old @cases, @cases, now)
    invariant repeats_no_case(old self, self, now)
    invariant only_trades_up(old @cases, @cases, roster)
    invariant @ranges_fit(roster)
    invariant @takes_no_quiet_surprise(old @cases, roster)
    invariant every star, recent in ranges { fits_list(recent, star, roster) }

    recent = ranges.get_or_insert_by(report.star, () => {
      listed = roster.stars[report.star].listed
      @with_reports(
        report.star,
        waiting,
        known => range.recent_range(known, roster.owners, listed, now),
      )
    })

    @screen(report, :outburst, recent, roster, now)
    @screen(report, :fade, recent, roster, now)
  }
}

fn Desk.screen(
  edit self,
  report: Report,
  direction: Direction,
  recent: Range,
  roster: Roster,
  now: Moment,
) {
  proved require roster.stars.has(report.star)
  proved require @ranges_fit(roster) and fits_list(recent, report.star, roster)

  claim @ranges_fit(roster)
  claim @takes_no_quiet_surprise(old @cases, roster)
  claim @covers(report, direction, recent, roster, now)
  claim every key, case in @cases {
    case.surprise == report
      or ((old @cases).get(key) is some(was) and was.surprise == case.surprise)
  }

  claim every key, was in old @cases { @cases.get(key)?.number == was.number }
  claim only_trades_up(old @cases, @cases, roster)

  topic = Topic { star: report.star, direction }
  baseline = @events.get(topic.opposite())?.stretched_range() else recent
  is_surprise = baseline.is_surprise(direction, report.reading)
    and not evidence.is_spent(report, @ended.get(topic))
  if edit @cases.get(topic) is some(case) {
    case.note_reply(report.observer, roster.owners)
    if is_surprise { case.join(report, baseline, roster) }
  } else if is_surprise and not @blocks_new_case(topic, now) {
    @cases_opened += 1
    @cases[topic] = Case.new(@cases_opened, direction, report, baseline)
  }
}

fn Desk.blocks_new_case(self, topic: Topic, now: Moment) -> Bool {
  @events.has(topic)
    or (@legacy_announcements.get(topic) is some(at) and now - at < policy.legacy_block_for)
}
