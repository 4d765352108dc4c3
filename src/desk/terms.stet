// The terms that the desk's claims are stated in, grouped by the step that they describe. None of
// this runs, and it has its own copies of the policy's numbers, so that a slip there breaks a
// proof.
part of desk

// ---- Shared by all the steps.

spec fn topic_of(about: Subject) -> Topic { Topic { star: about.star, direction: about.kind } }

spec fn holds(history: ReportsByStar, report: Report) -> Bool {
  history.get(report.star) is some(known) and known.has(report)
}

// The star's reports that the desk has taken in.
spec fn Desk.reports_of(self, star: StarName) -> [Report] { @history.get(star) else [] }

// Those, and the ones that are still waiting to be screened.
spec fn Desk.all_reports_of(self, star: StarName, waiting: ReportsByStar) -> [Report] {
  if waiting.get(star) is some(more) { @reports_of(star) + more } else { @reports_of(star) }
}

// Whether the star has an event running, in either direction.
spec fn Desk.has_event(self, star: StarName) -> Bool {
  @events.has(Topic { star, direction: :outburst }) or @events.has(Topic { star, direction: :fade })
}

// Whether the case with this number has been opened, and has ended.
spec fn Desk.is_closed(self, number: Int) -> Bool {
  number <= @cases_opened and every _, case in @cases { case.number != number }
}

// ---- Ranges and the list of stars (lists.stet). Any range fits a star that isn't listed.

// Whether the range lies inside the star's listed one, or takes in all of it.
spec fn fits_list(range: Range, name: StarName, roster: Roster) -> Bool {
  star = roster.stars.get(name) else return true
  range.fits(star.listed)
}

// An event also has to know the listed range, to stretch its own.
spec fn event_fits_list(event: Event, name: StarName, roster: Roster) -> Bool {
  star = roster.stars.get(name) else return true
  event.range.fits(star.listed) and event.listed == star.listed
}

// While an event runs, a case in the other direction has to take in all of the listed range.
spec fn Desk.cases_fit(self, roster: Roster) -> Bool {
  every topic, case in @cases {
    if roster.stars.get(topic.star) is some(star) {
      if @has_event(topic.star) {
        case.range.takes_in(star.listed)
      } else {
        case.range.fits(star.listed)
      }
    }
  }
}

// Whether every case and event is in step with the list.
spec fn Desk.ranges_fit(self, roster: Roster) -> Bool {
  @cases_fit(roster)
    and every topic, event in @events { event_fits_list(event, topic.star, roster) }
}

spec fn widened_by_list(range: Range?, name: StarName, roster: Roster) -> Range? {
  star = roster.stars.get(name) else return range
  (try range).widened(star.listed)
}

spec fn stretched_by_list(range: Range?, name: StarName, roster: Roster) -> Range? {
  star = roster.stars.get(name) else return range
  (try range).stretched(star.listed)
}

// The narrowest range that would make the topic's case fit, or none if it has no case.
spec fn Desk.fitted_range(self, topic: Topic, roster: Roster) -> Range? {
  range = @cases.get(topic)?.range
  if @has_event(topic.star) {
    stretched_by_list(range, topic.star, roster)
  } else {
    widened_by_list(range, topic.star, roster)
  }
}

// Whether each case is one of the earlier ones, with nothing changed but its range.
spec fn differ_only_in_range(before: Map<Topic, Case>, after: Map<Topic, Case>) -> Bool {
  every topic, case in after {
    before.get(topic) is some(was) and case.is_same_but_for_range(was)
  }
}

// ---- Screening reports (screening.stet).

// Whether the report is fresh, and isn't a repeat.
spec fn is_news(report: Report, history: ReportsByStar, now: Moment) -> Bool {
  -5m <= now - report.at <= 12h and not holds(history, report)
}

// The star's recent range, or none if it isn't listed or has never been reported.
spec fn Desk.range_of(
  self,
  star: StarName,
  waiting: ReportsByStar,
  roster: Roster,
  now: Moment,
) -> Range? {
  listed = (try roster.stars.get(star)).listed
  if not @history.has(star) { return none }
  @with_reports(star, waiting, known => range.recent_range(known, roster.owners, listed, now))
}

// Whether the desk has dealt with the report in that direction. Either it's no surprise, or it
// belongs to an event that has been announced, or a case is open on a surprise that ranks at least
// as high. During an event in the other direction, that event's stretched range replaces `recent`.
spec fn Desk.covers(
  self,
  report: Report,
  direction: Direction,
  recent: Range,
  roster: Roster,
  now: Moment,
) -> Bool {
  topic = Topic { star: report.star, direction }
  other = Topic { star: report.star, direction: if direction is :fade { :outburst } else { :fade } }
  baseline = stretched_by_list(@events.get(other)?.range, report.star, roster) else recent
  not baseline.is_surprise(direction, report.reading)
    or @events.has(topic)
    or not evidence.comes_after(report.at, @ended.get(topic))
    or (@cases.get(topic) is some(case)
      and not cases.outranks(report, case.surprise, roster.observers))
    or (@legacy_announcements.get(topic) is some(at) and now - at < 168h)
}

// Whether the desk covers the report in both directions, by its star's recent range.
spec fn Desk.has_cases_for(
  self,
  report: Report,
  waiting: ReportsByStar,
  roster: Roster,
  now: Moment,
) -> Bool {
  recent = @range_of(report.star, waiting, roster, now) else return false
  @covers(report, :outburst, recent, roster, now) and @covers(report, :fade, recent, roster, now)
}

spec fn repeats_no_case(before: Desk, after: Desk, now: Moment) -> Bool {
  // More reports of a surprise don't open a second case, and a case that has ended never reopens.
  stay_open = every topic, case in before.cases { after.cases.get(topic)?.number == case.number }
  stay_closed = every number: Int { not before.is_closed(number) or after.is_closed(number) }

  // For 7 days after a legacy announcement, there's no new case in its direction.
  stay_blocked = every topic, at in before.legacy_announcements {
    now - at >= 168h or after.cases.has(topic) == before.cases.has(topic)
  }

  stay_open and stay_closed and stay_blocked
}

// A case keeps its surprise and its range, unless it takes a surprise that outranks its own.
spec fn only_trades_up(before: Map<Topic, Case>, after: Map<Topic, Case>, roster: Roster) -> Bool {
  every topic, was in before {
    after.get(topic) is some(case)
      and ((case.surprise, case.range) == (was.surprise, was.range)
        or cases.outranks(case.surprise, was.surprise, roster.observers))
  }
}

// Whether each case has kept its surprise, or has taken one from the last 12 hours.
spec fn new_surprises_are_fresh(
  before: Map<Topic, Case>,
  after: Map<Topic, Case>,
  now: Moment,
) -> Bool {
  every topic, case in after {
    (before.get(topic) is some(was) and was.surprise == case.surprise)
      or now - case.surprise.at <= 12h
  }
}

// Whether the reading is inside its star's listed range.
spec fn is_quiet(report: Report, roster: Roster) -> Bool {
  star = roster.stars.get(report.star) else return false
  report.reading is :measured(seen) | :fainter_than(seen)
    and star.listed.brightest <= seen <= star.listed.faintest
}

// While a star has an event running, no quiet reading becomes a case's surprise.
spec fn Desk.takes_no_quiet_surprise(self, before: Map<Topic, Case>, roster: Roster) -> Bool {
  every topic, case in @cases {
    if @has_event(topic.star) and is_quiet(case.surprise, roster) {
      before.get(topic)?.surprise == case.surprise
    }
  }
}

// ---- Announcements and lapses (closing.stet).

// What has to become of the case, by the reports that the desk has.
spec fn Desk.verdict_on(
  self,
  topic: Topic,
  case: Case,
  owners: Owners,
  now: Moment,
) -> cases.Verdict {
  case.due(@reports_of(topic.star), owners, @ended.get(topic), now)
}

// A case that's refuted as soon as it opens gets no lapse, since nobody has heard of it.
spec fn goes_untold(case: Case, verdict: cases.Verdict, opened_before: Int) -> Bool {
  case.number > opened_before and verdict is :lapse(:refuted)
}

// Whether the notices include the announcement or the lapse that the verdict calls for.
spec fn carries_out(notices: [Notice], topic: Topic, verdict: cases.Verdict) -> Bool {
  match verdict {
    :announce => announces(notices, topic)
    :lapse(reason) => any sent in notices {
      sent is :lapse(lapse) and topic_of(lapse.about) == topic and lapse.reason == reason
    }
    :keep_open => true
  }
}

spec fn announces(notices: [Notice], topic: Topic) -> Bool {
  any sent in notices { sent is :announcement(_) and topic_of(sent.about()) == topic }
}

// Whether the notice is an announcement or a lapse that one of the open cases has earned.
spec fn Desk.is_due(self, sent: Notice, opened_before: Int, owners: Owners, now: Moment) -> Bool {
  topic = topic_of(sent.about())
  case = @cases.get(topic) else return false
  verdict = @verdict_on(topic, case, owners, now)
  case.number == sent.about().case and match sent {
    :announcement(announcement) => {
      @is_well_founded(announcement, case, owners, now) and shows_a_surprise(announcement, case)
    }
    :lapse(lapse) => {
      verdict is :lapse(reason)
        and reason == lapse.reason
        and not goes_untold(case, verdict, opened_before)
    }
    :request(_) | :ending(_) => false
  }
}

// Whether two observers reported the measurements, which are of the star that's named and show
// what's announced. That they agree is claimed of every Confirmation.
spec fn Desk.is_well_founded(
  self,
  announcement: Announcement,
  case: Case,
  owners: Owners,
  now: Moment,
) -> Bool {
  Announcement { about, measurements } = announcement
  are_by_two = owners.differ(measurements.first.observer, measurements.second.observer)
  are_by_two and every used in [measurements.first, measurements.second] {
    @reports_of(about.star).has(used)
      and used.star == about.star
      and evidence.is_evidence(used, case.range, about.kind, now)
  }
}

// What's announced is itself a surprise, so it stands even if the case was opened by a slip.
spec fn shows_a_surprise(announcement: Announcement, case: Case) -> Bool {
  Announcement { about, measurements } = announcement
  case.range.is_surprise(about.kind, measurements.first.reading)
    or case.range.is_surprise(about.kind, measurements.second.reading)
}

// Whether it's an announcement that rests on one observer alone. This goes by the list's own
// columns, so that a slip in Owners breaks a proof.
spec fn is_self_confirmed(sent: Notice, observers: [Observer]) -> Bool {
  :announcement(Announcement { measurements, .. }) = sent else return false
  (one, other) = (measurements.first.observer, measurements.second.observer)
  one == other or any observer in observers {
    (observer.code == one and observer.second_code == other)
      or (observer.code == other and observer.second_code == one)
  }
}

// How many announcements and lapses the case with this number is given.
spec fn count_closings(notices: [Notice], number: Int) -> Int {
  notices.count(sent => sent is :announcement(_) | :lapse(_) and sent.about().case == number)
}

// Each announcement starts an event, with its case's number and range. The others carry on.
spec fn starts_events(
  notices: [Notice],
  before: Desk,
  after: Map<Topic, Event>,
  now: Moment,
) -> Bool {
  every topic: Topic {
    if announces(notices, topic) {
      after.get(topic) is some(event)
        and before.cases.get(topic) is some(case)
        and (event.about.case, event.range, event.announced_at) == (case.number, case.range, now)
    } else {
      identical(after.get(topic), before.events.get(topic))
    }
  }
}

// ---- Requests (asking.stet).

// Whether the request is to an observer who suits the star, and hasn't already looked.
spec fn Desk.may_ask(self, request: Request, roster: Roster, now: Moment) -> Bool {
  roster.stars.get(request.about.star) is some(star)
    and cases.is_suitable(request.to, roster.observers, star, request.surprise, now)
    and not @is_needless(request, roster.observers)
}

// Whether the request is to somebody who has reported on the star since its surprise.
spec fn Desk.is_needless(self, request: Request, observers: [Observer]) -> Bool {
  any observer in observers {
    observer.code == request.to
      and cases.has_looked(observer, @reports_of(request.about.star), request.surprise)
  }
}

// Whether the ledger counts just these requests, and none takes anybody past their allowance.
spec fn keeps_allowances(
  notices: [Notice],
  observers: [Observer],
  before: Ledger,
  after: Ledger,
  now: Moment,
) -> Bool {
  every observer in observers {
    count = count_requests(notices, observer.code)
    after.used(observer, now) == before.used(observer, now) + count
      and (count == 0 or after.used(observer, now) <= observer.allowance)
  }
}

// How many requests go to the observer, about any case.
spec fn count_requests(notices: [Notice], to: ObserverCode) -> Int {
  notices.count(sent => sent is :request(request) and request.to == to)
}

// Whether enough observers are asked, or else all those who could be and have any allowance left.
spec fn fills_vacancies(
  notices: [Notice],
  topic: Topic,
  case: Case,
  reports: [Report],
  roster: Roster,
  ledger: Ledger,
  now: Moment,
) -> Bool {
  star = roster.stars.get(topic.star) else return true
  count_asked(notices, topic) >= case.vacancies(now) or every observer in roster.observers {
    if case.could_ask(observer, star, reports, now) {
      asks(notices, topic, observer.code) or ledger.used(observer, now) >= observer.allowance
    }
  }
}

// How many requests are about the topic, to anybody.
spec fn count_asked(notices: [Notice], topic: Topic) -> Int {
  notices.count(sent => sent is :request(request) and topic_of(request.about) == topic)
}

spec fn asks(notices: [Notice], topic: Topic, to: ObserverCode) -> Bool {
  any sent in notices {
    sent is :request(request) and topic_of(request.about) == topic and request.to == to
  }
}

// Other cases only add notices and use up allowances, so they can't leave a case short.
proof fn stays_filled(
  notices: [Notice],
  more: [Notice],
  topic: Topic,
  case: Case,
  reports: [Report],
  roster: Roster,
  before: Ledger,
  after: Ledger,
  now: Moment,
) {
  require every observer in roster.observers {
    after.used(observer, now) >= before.used(observer, now)
  }

  claim if fills_vacancies(notices, topic, case, reports, roster, before, now)
      or fills_vacancies(more, topic, case, reports, roster, after, now) {
    fills_vacancies(notices + more, topic, case, reports, roster, after, now)
  }
}

// ---- The ends of events (endings.stet).

// Each notice ends an event that was running, and each event that stops running gets one.
spec fn only_ends_events(notices: [Notice], before: Desk, after: Desk) -> Bool {
  are_endings = every sent in notices {
    sent is :ending(ending)
      and before.events.get(topic_of(ending.about)) is some(event)
      and (ending.about == event.about and ending.peak is :measured(_))
      and after.ended.get(topic_of(ending.about)) == ending.ended
  }

  stay_ended = every topic, at in before.ended {
    after.ended.get(topic) is some(latest) and latest >= at
  }

  are_endings
    and stay_ended
    and keep_their_ranges(before.events, after.events)
    and goes_one_way(notices, before.events, after.events)
}

// Whether each event was already running, with the same ranges.
spec fn keep_their_ranges(before: Map<Topic, Event>, after: Map<Topic, Event>) -> Bool {
  every topic, event in after {
    before.get(topic) is some(was) and (was.range, was.listed) == (event.range, event.listed)
  }
}

// Whether the reports that a request or an announcement quotes are dated after the last event's
// end.
spec fn is_after_ends(sent: Notice, ended: Map<Topic, Moment>) -> Bool {
  last_end = ended.get(topic_of(sent.about()))
  match sent {
    :request(request) => evidence.comes_after(request.surprise.at, last_end)
    :announcement(Announcement { measurements, .. }) => {
      evidence.comes_after(measurements.first.at, last_end)
        and evidence.comes_after(measurements.second.at, last_end)
    }
    :lapse(_) | :ending(_) => true
  }
}

// Whether each event has a report from the last 7 days to keep it running, other than a quiet one
// from after its first day. Its own summary only has its announced pair, and what was over 30 days
// old.
spec fn Desk.keeps_no_quiet_event(self, roster: Roster, now: Moment) -> Bool {
  every topic, event in @events {
    now - event.kept.last_seen <= 168h or any report in @reports_of(topic.star) {
      now - report.at <= 168h
        and not (report.at - event.announced_at > 24h and is_quiet(report, roster))
    }
  }
}

// ---- How announcements and endings alternate (Desk.handle).

spec fn count_announcements(notices: [Notice], topic: Topic) -> Int {
  notices.count(sent => sent is :announcement(_) and topic_of(sent.about()) == topic)
}

spec fn count_endings(notices: [Notice], topic: Topic) -> Int {
  notices.count(sent => sent is :ending(_) and topic_of(sent.about()) == topic)
}

// How many events are running, by what a subscriber has been told.
spec fn count_running(notices: [Notice], topic: Topic, before: Map<Topic, Event>) -> Int {
  Int(before.has(topic)) + count_announcements(notices, topic) - count_endings(notices, topic)
}

// Whether a subscriber who reads the notices in order always knows of at most one event for a
// topic, and ends up knowing just those that are running.
spec fn alternates(notices: [Notice], before: Map<Topic, Event>, after: Map<Topic, Event>) -> Bool {
  every topic: Topic {
    count_running(notices, topic, before) == Int(after.has(topic))
      and every told in 0..notices.size { 0 <= count_running(notices[..told], topic, before) <= 1 }
  }
}

// Whether the notices only start a topic's events or only end them, and account for every change.
spec fn goes_one_way(
  notices: [Notice],
  before: Map<Topic, Event>,
  after: Map<Topic, Event>,
) -> Bool {
  every topic: Topic {
    count_running(notices, topic, before) == Int(after.has(topic))
      and (count_announcements(notices, topic) == 0 or count_endings(notices, topic) == 0)
  }
}

proof fn keeps_alternating(
  notices: [Notice],
  more: [Notice],
  before: Map<Topic, Event>,
  between: Map<Topic, Event>,
  after: Map<Topic, Event>,
) {
  require alternates(notices, before, between) and goes_one_way(more, between, after)

  claim alternates(notices + more, before, after)
}
