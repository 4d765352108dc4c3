// All that the worker remembers, and how it responds to reports and to the passing of time. It uses
// no ports.
import bytes { Bytes }
import ./allowance { Ledger }
import ./cases { Case }
import ./events { Event }
import ./evidence
import ./notice { Announcement, Ending, Lapse, Notice, Request, Subject }
import ./owners { Owners }
import ./policy
import ./range { Direction, Range }
import ./report { ObserverCode, Report, StarName }
import ./roster { Observer, Roster }

part desk_terms

// A star's fade and its outburst are separate cases, so that a slip in one direction can't hide a
// real surprise in the other.
pub data Topic { star: StarName, direction: Direction }

fn Topic.opposite(self) -> Topic { Topic { ..self, direction: @direction.opposite() } }

pub type Desk {
  history: Map<StarName, List<Report>> = Map(),  // Each star's recent reports, without repeats.
  cases: Map<Topic, Case> = Map(),               // The open ones, oldest first.
  announced: Map<Topic, Moment> = Map(),         // Only from before events were followed.
  ledger: Ledger = Ledger.new(),
  cases_opened: Int = 0,
  events: Map<Topic, Event> = Map(),  // The running ones, oldest first.
  ended: Map<Topic, Moment> = Map(),  // When the last event ended.
  last_owners: Owners = Owners {},    // Only kept to notice an edit to the second codes.
}
  // Each report and each case is kept under its own star.
  claim every star, known in @history {
    every report in known { report.star == star }
  }
  claim every topic, case in @cases {
    case.surprise.star == topic.star and case.direction == topic.direction
  }
  // While an event runs, its star has no case in that direction.
  claim every topic, event in @events {
    (event.about.star, event.about.kind) == (topic.star, topic.direction)
      and event.last_end == @ended.get(topic)
      and not @cases.has(topic)
  }
  // No case rests on a report that's dated up to the last event's end.
  claim every topic, case in @cases { not evidence.is_spent(case.surprise, @ended.get(topic)) }
  // No two cases share a number, and the next one's is free.
  // allow(slow-guard): it's only tested at startup, and few cases are open at a time
  claim every topic, case in @cases {
    case.number <= @cases_opened
      and every other_topic, other in @cases { other.number != case.number or other_topic == topic }
  }

pub Desk is Bytes

pub fn Desk.new() -> Desk { Desk {} }

pub fn is_worth_screening(report: Report, listed: Roster, now: Moment) -> Bool {
  policy.is_recent(report.at, now) and listed.stars.has(report.star)
}

pub data Response { notices: List<Notice>, needs_saving: Bool }

// Takes in any reports that have arrived, and gives the notices that are now due. Those that are
// `waiting` will arrive later, but already count toward ranges and returns.
pub fn Desk.handle(
  edit self,
  reports: [Report],
  listed: Roster,
  now: Moment,
  waiting: [Report] = [],
) -> Response {
  // These are exactly the notices that the steps gave.
  claim Desk.close_cases.calls is [first, second]
    and first.result is some(earlier)
    and second.result is some(later)
    and Desk.end_lost.calls is [timing]
    and timing.result is some(by_time)
    and Desk.receive.calls is [receiving]
    and receiving.result is some(by_reports)
    and Desk.ask_observers.calls is [asking]
    and asking.result is some(asked)
    and result.notices == earlier + by_time + by_reports + oldest_case_first(later, asked)

  // No report, notice or wider range is lost in a restart.
  claim result.needs_saving
    or (reports.is_empty() and result.notices.is_empty() and (old self).ranges_fit(listed))

  // For a star and direction, announcements and endings alternate.
  claim alternates(result.notices, old @events, @events)

  // Nobody confirms their own surprise, or is asked to look when they already have.
  claim every sent in result.notices { not is_self_confirmed(sent, listed.observers) }
  claim every sent in result.notices {
    if sent is :request(request) { not is_needless(request, listed.observers, @history) }
  }

  // Nobody is told that a case is refuted unless it was already open.
  claim every sent in result.notices {
    if sent is :lapse(Lapse { about, reason: :refuted }) { about.case <= old @cases_opened }
  }

  // No end is forgotten, and no request or announcement rests on a report that's dated up to one.
  claim every topic, at in old @ended { @ended.get(topic) is some(latest) and latest >= at }
  claim every sent in result.notices { is_after_ends(sent, old @ended) }

  // Whatever was saved, a listed star's cases and events are only judged by ranges that fit the
  // list.
  claim @ranges_fit(listed)
  claim before Desk.close_cases(judged, _, _, _) { judged.ranges_fit(listed) }
  claim before Desk.end_lost(judged, _, _) { judged.ranges_fit(listed) }

  // From the second day on, readings inside the listed range never keep an event running.
  claim before Desk.receive(judged, _, _, _, _, _) { judged.keeps_no_quiet_event(listed, now) }

  edits = @follow_lists(listed)

  // What's already over, such as a case that ran out during a stop, ends before any report is seen.
  opened_before = @cases_opened
  overdue = @close_cases(opened_before, listed, now)
  spec reviewed = @events
  lost = @end_lost(listed.owners, now)
  spec timed = @events
  returned = @receive(reports, arrivals_by_star(waiting, listed, now), edits.rechecked, listed, now)
  spec received = @events
  closings = @close_cases(opened_before, listed, now)
  requests = @ask_observers(listed, now)
  due = oldest_case_first(closings, requests)

  // Closing cases only starts events, and the two steps in between only end events.
  prove every topic: Topic {
    count_announcements(requests, topic) == 0 and count_endings(requests, topic) == 0
  }

  prove goes_one_way(due, received, @events)
  proof keeps_alternating([], overdue, old @events, old @events, reviewed)
  proof keeps_alternating(overdue, lost, old @events, reviewed, timed)
  proof keeps_alternating(overdue + lost, returned, old @events, timed, received)
  proof keeps_alternating(overdue + lost + returned, due, old @events, received, @events)

  notices = overdue + lost + returned + due
  needs_saving = not reports.is_empty() or not notices.is_empty() or edits.has_changed_ranges
  Response { notices, needs_saving }
}

fn oldest_case_first(closings: [Notice], requests: [Notice]) -> List<Notice> {
  claim is_permutation(result, closings + requests)
  claim every topic: Topic {
    count_announcements(result, topic) == count_announcements(closings + requests, topic)
      and count_endings(result, topic) == count_endings(closings + requests, topic)
  }

  (closings + requests).sorted_by(sent => sent.about().case)
}

// What the desk found when it compared itself with the lists.
data Edits {
  has_changed_ranges: Bool,
  rechecked: Set<Topic>,  // The events that may now have returned, by the reports already held.
}

// Brings the desk into step with both lists. They're only read at startup, so only a run's first
// call finds any edits.
fn Desk.follow_lists(edit self, listed: Roster) -> Edits {
  claim @ranges_fit(listed)
  claim result.has_changed_ranges != (old self).ranges_fit(listed)
  claim every topic: Topic {
    result.rechecked.has(topic)
      == ((old @events).get(topic) is some(event)
        and (listed.owners != old @last_owners or not event_fits_list(event, topic.star, listed)))
  }

  // No case or event is dropped, and no range grows more than it has to.
  claim every topic: Topic {
    @cases.get(topic)?.range == (old self).fitted_range(topic, listed)
      and @events.get(topic)?.range
        == widened_by_list((old @events).get(topic)?.range, topic.star, listed)
  }

  var rechecked = @fit_events(listed)
  has_changed_ranges = @fit_cases(listed) or not rechecked.is_empty()

  // Reports that were one observer's may now be two observers', and make a return.
  if listed.owners != @last_owners {
    rechecked = Set.of(@events.keys())
    @last_owners = listed.owners
  }

  Edits { has_changed_ranges, rechecked }
}

// Has each event go by its star's listed range, and returns those that didn't already.
fn Desk.fit_events(edit self, listed: Roster) -> Set<Topic> {
  claim every topic, event in @events { event_fits_list(event, topic.star, listed) }
  claim every topic: Topic {
    was = (old @events).get(topic)
    @events.get(topic)?.range == widened_by_list(was?.range, topic.star, listed)
      and result.has(topic)
        == (was is some(event) and not event_fits_list(event, topic.star, listed))
  }

  var changed = Set<Topic>()
  for topic, edit event in @events {
    invariant every key: Topic {
      was = (old @events).get(key)
      if _rest.has(key) {
        identical(@events.get(key), was) and not changed.has(key)
      } else {
        @events.get(key)?.range == widened_by_list(was?.range, key.star, listed)
          and changed.has(key)
            == (was is some(saved) and not event_fits_list(saved, key.star, listed))
      }
    }

    star = listed.stars.get(topic.star) else continue
    if event.follow_list(star.usual) { changed.add(topic) }
  }

  changed
}

// Widens each case's range, or stretches it if its star has an event running. Returns whether that
// changed any.
fn Desk.fit_cases(edit self, listed: Roster) -> Bool {
  claim @cases_fit(listed) and result != (old self).cases_fit(listed)
  claim every topic: Topic {
    @cases.get(topic)?.range == (old self).fitted_range(topic, listed)
  }

  claim differ_only_in_range(old @cases, @cases)

  var has_changed = false
  for topic, edit case in @cases {
    invariant every key: Topic {
      @cases.get(key)?.range
        == if _rest.has(key) {
          (old @cases).get(key)?.range
        } else {
          (old self).fitted_range(key, listed)
        }
    }

    invariant has_changed == any key, was in old @cases {
      not _rest.has(key) and was.range != (old self).fitted_range(key, listed)
    }

    star = listed.stars.get(topic.star) else continue
    was = case.range
    if @events.has(topic.opposite()) { case.stretch(star.usual) } else { case.widen(star.usual) }
    if case.range != was { has_changed = true }
  }

  has_changed
}

fn Desk.end_lost(edit self, owners: Owners, now: Moment) -> List<Notice> {
  claim only_ends_events(result, old self, self)
  claim every topic, event in old @events {
    @events.has(topic) != event.is_lost(@history.get(topic.star) else [], now)
  }

  claim every topic, event in @events { identical((old @events).get(topic), event) }

  var endings = Map<Topic, Ending>()
  for topic, event in @events {
    invariant every key, ending in endings {
      not _rest.has(key) and @events.get(key) is some(running) and running.can_end_with(ending)
    }

    invariant every key, running in @events {
      _rest.has(key) or endings.has(key) == running.is_lost(@history.get(key.star) else [], now)
    }

    if event.lost(@history[topic.star], owners, now) is some(ending) { endings[topic] = ending }
  }

  @end_all(endings)
}

// An event can only have returned if its star has new reports, or an edit to a list affects it.
fn Desk.end_returned(
  edit self,
  arrivals: Map<StarName, List<Report>>,
  waiting: Map<StarName, List<Report>>,
  rechecked: Set<Topic>,
  owners: Owners,
  now: Moment,
) -> List<Notice> {
  claim only_ends_events(result, old self, self)
  claim every topic, event in old @events {
    if arrivals.has(topic.star) or rechecked.has(topic) {
      date = if @events.has(topic) { none } else { @ended.get(topic) }
      event.is_first_return(date, @reports_of(topic.star, waiting), owners, now)
    } else {
      @events.has(topic)
    }
  }

  var endings = Map<Topic, Ending>()
  for topic, event in @events {
    invariant every key, ending in endings {
      not _rest.has(key)
        and (arrivals.has(key.star) or rechecked.has(key))
        and @events.get(key) is some(running)
        and running.can_end_with(ending)
    }

    invariant every key, running in @events {
      _rest.has(key)
        or not (arrivals.has(key.star) or rechecked.has(key))
        or running.is_first_return(
          endings.get(key)?.ended,
          @reports_of(key.star, waiting),
          owners,
          now,
        )
    }

    if not (arrivals.has(topic.star) or rechecked.has(topic)) { continue }
    found = @with_reports(topic.star, waiting, known => event.returned(known, owners, now))
    if found is some(ending) { endings[topic] = ending }
  }

  @end_all(endings)
}

fn Desk.end_all(edit self, endings: Map<Topic, Ending>) -> List<Notice> {
  proved require every topic, ending in endings {
    @events.get(topic) is some(event) and event.can_end_with(ending)
  }

  claim only_ends_events(result, old self, self)
  claim every topic: Topic {
    @events.has(topic) == ((old @events).has(topic) and not endings.has(topic))
      and @ended.get(topic) == (endings.get(topic)?.ended else (old @ended).get(topic))
  }

  var notices = List<Notice>()
  for topic, ending in endings {
    invariant every key: Topic {
      is_done = endings.has(key) and not _rest.has(key)
      count_endings(notices, key) == Int(is_done)
        and @ended.get(key) == if is_done { endings.get(key)?.ended } else { (old @ended).get(key) }
    }

    invariant every sent in notices {
      sent is :ending(given) and endings.get(topic_of(given.about)) == given
    }

    @ended[topic] = ending.ended
    notices.push(:ending(ending))
  }

  @events.retain((topic, _) => not endings.has(topic))
  notices
}

// Passes on all of a star's reports, without copying its history unless some are waiting.
fn Desk.with_reports<T: Owned>(
  self,
  star: StarName,
  waiting: Map<StarName, List<Report>>,
  judge: fn([Report]) -> T,
) -> T {
  if waiting.get(star) is some(more) { judge(@history[star] + more) } else { judge(@history[star]) }
}

// Takes in reports, which may open cases or answer requests, and returns the endings that they
// bring. A report that it already has changes nothing, so it's safe to pass an upload again after a
// crash.
fn Desk.receive(
  edit self,
  reports: [Report],
  waiting: Map<StarName, List<Report>>,
  rechecked: Set<Topic>,
  listed: Roster,
  now: Moment,
) -> List<Notice> {
  // A case that has run out has to lapse first, or a new surprise would revive it.
  proved require every _, case in @cases { now - case.surprise.at <= 24h }
  proved require @ranges_fit(listed)

  // Old observations open no case, keep none open and free no place for another request.
  claim if reports.all(report => now - report.at > 12h) { identical(@cases, old @cases) }

  // Even when they're mixed with fresh ones, no case comes to rest on one.
  claim new_surprises_are_fresh(old @cases, @cases, now)
  claim identical(@ledger, old @ledger) and identical(@announced, old @announced)

  // While an event runs, a reading inside the listed range opens no case, and takes over none.
  claim @takes_no_quiet_surprise(old @cases, listed)

  claim repeats_no_case(old self, self, now)
  claim only_trades_up(old @cases, @cases, listed)
  claim only_ends_events(result, old self, self)
  claim @ranges_fit(listed)

  // Whatever is reported, a case that somebody's equipment could check remains one.
  claim every topic, was in old @cases {
    if cases.can_be_checked(was.surprise, listed.observers) {
      @cases.get(topic) is some(case) and cases.can_be_checked(case.surprise, listed.observers)
    }
  }

  // Every report of a listed star is kept for 30 days, and none is made up.
  claim every report in reports {
    if listed.stars.has(report.star) and -5m <= now - report.at <= 720h { holds(@history, report) }
  }

  claim every report: Report {
    if holds(old @history, report) {
      now - report.at > 720h or holds(@history, report)
    } else {
      reports.has(report) or not holds(@history, report)
    }
  }

  // A new, fresh surprise gets a case, unless it's part of an event that has been announced.
  claim every report in reports {
    if listed.stars.has(report.star) and is_news(report, old @history, now) {
      @has_cases_for(report, waiting, listed, now)
    }
  }

  @forget_old(now)
  arrivals = arrivals_by_star(reports, listed, now)
  fresh = @remember_all(arrivals, now)

  // Old observations leave nothing to screen.
  prove fresh.is_empty() or (reports.has(fresh[0]) and now - fresh[0].at <= 12h)

  // Returns come first, so that one upload can end an event and start the next.
  endings = @end_returned(arrivals, waiting, rechecked, listed.owners, now)
  @screen_all(fresh, waiting, listed, now)
  endings
}

fn arrivals_by_star(reports: [Report], listed: Roster, now: Moment) -> Map<StarName, List<Report>> {
  claim every star, arrived in result {
    every report in arrived { report.star == star and reports.has(report) }
  }

  claim every report in reports {
    holds(result, report) or not is_worth_screening(report, listed, now)
  }

  reports.filter(report => is_worth_screening(report, listed, now)).group_by(report => report.star)
}

fn Desk.forget_old(edit self, now: Moment) {
  claim keep_their_ranges(old @events, @events)
  claim every report: Report {
    holds(@history, report) == (holds(old @history, report) and now - report.at <= 720h)
  }

  for topic, edit event in @events { event.keep_old(@history[topic.star], now) }

  for _, edit known in @history {
    invariant every report: Report {
      holds(@history, report)
        == (holds(old @history, report) and (_rest.has(report.star) or now - report.at <= 720h))
    }

    known.retain(report => now - report.at <= policy.recent_for)
  }
}

// Adds reports to their stars' histories, and returns the ones that are both new and fresh.
fn Desk.remember_all(
  edit self,
  arrivals: Map<StarName, List<Report>>,
  now: Moment,
) -> List<Report> {
  proved require every star, arrived in arrivals {
    every report in arrived { report.star == star }
  }

  claim every report in result { holds(arrivals, report) and now - report.at <= 12h }
  claim every report: Report {
    if holds(arrivals, report) and is_news(report, old @history, now) { result.has(report) }
  }

  claim every report: Report {
    holds(@history, report) == (holds(old @history, report) or holds(arrivals, report))
  }

  var fresh = List<Report>()
  for star, arrived in arrivals {
    invariant every report: Report {
      holds(@history, report)
        == (holds(old @history, report) or (holds(arrivals, report) and not _rest.has(report.star)))
    }

    invariant every report: Report {
      if holds(arrivals, report) and is_news(report, old @history, now) {
        _rest.has(report.star) or fresh.has(report)
      }
    }

    fresh.append(@remember(star, arrived).filter(report => policy.is_fresh(report.at, now)))
  }

  fresh
}

// Adds reports to a star's history, and returns the ones that are new.
fn Desk.remember(edit self, star: StarName, arrived: [Report]) -> List<Report> {
  proved require every report in arrived { report.star == star }

  claim every report in result { arrived.has(report) }
  claim every report in arrived { result.has(report) or holds(old @history, report) }
  claim every report: Report {
    holds(@history, report) == (holds(old @history, report) or arrived.has(report))
  }

  edit known = @history.get_or_insert(star, [])
  var seen = Set.of(known), added = List<Report>()
  for report in arrived {
    if seen.add(report) { added.push(report) }
  }

  known.extend(added)
  added
}

fn Desk.screen_all(
  edit self,
  fresh: [Report],
  waiting: Map<StarName, List<Report>>,
  listed: Roster,
  now: Moment,
) {
  proved require every report in fresh { now - report.at <= 12h }
  proved require @ranges_fit(listed)

  claim @ranges_fit(listed)
  claim if fresh.is_empty() { identical(@cases, old @cases) }
  claim new_surprises_are_fresh(old @cases, @cases, now)
  claim every report in fresh { @has_cases_for(report, waiting, listed, now) }
  claim repeats_no_case(old self, self, now)
  claim only_trades_up(old @cases, @cases, listed)
  claim @takes_no_quiet_surprise(old @cases, listed)

  var ranges = Map<StarName, Range>()
  for index, report in fresh {
    invariant every star, recent in ranges { recent == @range_of(star, waiting, listed, now) }
    invariant every done in fresh[..index] { @has_cases_for(done, waiting, listed, now) }
    invariant new_surprises_are_fresh(old @cases, @cases, now)
    invariant repeats_no_case(old self, self, now)
    invariant only_trades_up(old @cases, @cases, listed)
    invariant @ranges_fit(listed)
    invariant @takes_no_quiet_surprise(old @cases, listed)
    invariant every star, recent in ranges { fits_list(recent, star, listed) }

    recent = ranges.get_or_insert_by(report.star, () => {
      usual = listed.stars[report.star].usual
      @with_reports(
        report.star,
        waiting,
        known => range.recent_range(known, listed.owners, usual, now),
      )
    })

    @screen(report, :outburst, recent, listed, now)
    @screen(report, :fade, recent, listed, now)
  }
}

fn Desk.screen(
  edit self,
  report: Report,
  direction: Direction,
  recent: Range,
  listed: Roster,
  now: Moment,
) {
  proved require listed.stars.has(report.star)
  proved require @ranges_fit(listed) and fits_list(recent, report.star, listed)

  claim @ranges_fit(listed)
  claim @takes_no_quiet_surprise(old @cases, listed)
  claim @covers(report, direction, recent, listed, now)
  claim every key, case in @cases {
    case.surprise == report
      or ((old @cases).get(key) is some(was) and was.surprise == case.surprise)
  }

  claim every key, was in old @cases { @cases.get(key)?.number == was.number }
  claim only_trades_up(old @cases, @cases, listed)

  topic = Topic { star: report.star, direction }
  baseline = @events.get(topic.opposite())?.stretched_range() else recent
  is_surprise = baseline.is_surprise(direction, report.reading)
    and not evidence.is_spent(report, @ended.get(topic))
  if edit @cases.get(topic) is some(case) {
    case.note_reply(report.observer, listed.owners)
    if is_surprise { case.join(report, baseline, listed) }
  } else if is_surprise and not @is_announced(topic, now) {
    @cases_opened += 1
    @cases[topic] = Case.new(@cases_opened, direction, report, baseline)
  }
}

fn Desk.is_announced(self, topic: Topic, now: Moment) -> Bool {
  @events.has(topic) or (@announced.get(topic) is some(at) and now - at < policy.quiet_for)
}

// Closes each case that's confirmed, refuted or out of time, and returns the announcements and
// lapses. Nobody has heard of the cases that are numbered after `opened_before`.
fn Desk.close_cases(edit self, opened_before: Int, listed: Roster, now: Moment) -> List<Notice> {
  proved require @ranges_fit(listed)

  // Every announcement or lapse that's due is given, and every other case stays open.
  claim every topic, case in old @cases {
    verdict = (old self).verdict_on(topic, case, listed.owners, now)
    @cases.has(topic) == (verdict is :keep_open)
      and (carries_out(result, topic, verdict) or goes_untold(case, verdict, opened_before))
  }

  // No other notice is given. An announcement rests on two observers' measurements, one of which is
  // itself a surprise.
  claim every sent in result { (old self).is_due(sent, opened_before, listed.owners, now) }
  claim every sent in result { is_after_ends(sent, @ended) }

  // A case is closed for good, so none gets two announcements or lapses, now or later.
  claim every sent in result { @is_closed(sent.about().case) }
  claim every number: Int {
    count_closings(result, number) <= 1 and if (old self).is_closed(number) { @is_closed(number) }
  }

  claim starts_events(result, old self, @events, now) and goes_one_way(result, old @events, @events)

  // No case is opened, and the others only change if a new event stretches their ranges.
  claim @ranges_fit(listed) and differ_only_in_range(old @cases, @cases)
  claim every topic, case in @cases {
    was = (old @cases).get(topic)?.range
    case.range
      == if @has_event(topic.star) { stretched_by_list(was, topic.star, listed) } else { was }
  }

  claim identical(self, Desk { ..old self, cases: @cases, events: @events })

  var notices = List<Notice>(), closed = Set<Topic>()
  for topic, case in @cases {
    invariant starts_events(notices, old self, @events, now)
    invariant every key: Topic {
      Int(@events.has(key)) == Int((old @events).has(key)) + count_announcements(notices, key)
        and count_endings(notices, key) == 0
    }

    invariant every key, event in @events {
      topic_of(event.about) == key
        and event.last_end == @ended.get(key)
        and event_fits_list(event, key.star, listed)
        and (closed.has(key) or not @cases.has(key))
    }

    invariant every key in closed { not _rest.has(key) }
    invariant every key, open in @cases {
      count_closings(notices, open.number) <= Int(closed.has(key))
    }

    invariant every number: Int { count_closings(notices, number) <= 1 }
    invariant every sent in notices { closed.has(topic_of(sent.about())) }
    invariant every sent in notices { (old self).is_due(sent, opened_before, listed.owners, now) }
    invariant every key, open in @cases {
      verdict = (old self).verdict_on(key, open, listed.owners, now)
      _rest.has(key)
        or (closed.has(key) == (verdict is not :keep_open)
          and (carries_out(notices, key, verdict) or goes_untold(open, verdict, opened_before)))
    }

    last_end = @ended.get(topic)
    outcome = case.outcome(@history[topic.star], listed.owners, last_end, now) else continue
    closed.add(topic)
    about = subject_of(topic, case)
    match outcome {
      :confirmed(measurements) => {
        announcement = Announcement { about, measurements }
        usual = listed.stars.get(topic.star)?.usual
        @events[topic] = Event.new(announcement, case.range, usual, last_end, now)
        notices.push(:announcement(announcement))
      }
      :lapsed(:refuted) if case.number > opened_before => {}
      :lapsed(reason) => notices.push(:lapse(Lapse { about, reason }))
    }
  }

  @cases.retain((topic, _) => not closed.has(topic))
  _ = @fit_cases(listed)  // A new event stretches its star's case in the other direction.
  notices
}

fn subject_of(topic: Topic, case: Case) -> Subject {
  Subject { case: case.number, star: topic.star, kind: topic.direction }
}

// Returns the requests that the open cases are due. When allowances run short, the oldest case is
// served first.
fn Desk.ask_observers(edit self, listed: Roster, now: Moment) -> List<Notice> {
  proved require every _, case in @cases { now - case.surprise.at <= 24h }

  // Every request is counted, and none goes past the observer's allowance for the night.
  claim keeps_allowances(result, listed.observers, old @ledger, @ledger, now)

  // Only an observer who suits the star, and hasn't already looked, is asked about it.
  claim every sent in result { sent is :request(request) and @may_ask(request, listed, now) }

  // A request is about an open case's surprise, which was seen in the last 24 hours.
  claim every sent in result {
    sent is :request(request)
      and (old @cases).get(topic_of(request.about)) is some(case)
      and (request.about.case, request.surprise) == (case.number, case.surprise)
      and request.surprise.star == request.about.star
      and now - request.surprise.at <= 24h
  }

  claim every sent in result { is_after_ends(sent, @ended) }

  // Each case gets all the requests that it's due.
  claim every topic, case in old @cases {
    fills_vacancies(result, topic, case, @history.get(topic.star) else [], listed, @ledger, now)
  }

  // Nothing changes but the record of who has been asked.
  claim identical(self, Desk { ..old self, cases: @cases, ledger: @ledger })
  claim every topic: Topic {
    (was, case) = ((old @cases).get(topic), @cases.get(topic))
    (case?.number, case?.surprise, case?.range) == (was?.number, was?.surprise, was?.range)
  }

  var notices = List<Notice>()
  for topic, edit case in @cases {
    // The cases share one ledger, so the allowance holds across all of them together.
    invariant keeps_allowances(notices, listed.observers, old @ledger, @ledger, now)
    invariant every key, open in old @cases {
      not _rest.has(key) or identical(@cases.get(key), open)
    }

    invariant every key, open in old @cases {
      _rest.has(key)
        or fills_vacancies(notices, key, open, @history.get(key.star) else [], listed, @ledger, now)
    }

    spec earlier = @ledger
    about = subject_of(topic, case)
    requests = due_requests(edit case, edit @ledger, about, @history[topic.star], listed, now)

    // This case is now served, and the earlier ones still are.
    prove every key, open in old @cases {
      if key == topic or not _rest.has(key) {
        fills_vacancies(
          notices + requests,
          key,
          open,
          @history.get(key.star) else [],
          listed,
          @ledger,
          now,
        )
      }
    } by {
      stays_filled(
        notices,
        requests,
        key,
        open,
        @history.get(key.star) else [],
        listed,
        earlier,
        @ledger,
        now,
      )
    }

    notices.append(requests)
  }

  notices
}

// Whether a request that a crash held up may still go out. The ledger has already counted it.
pub fn Desk.may_still_send(self, request: Request, listed: Roster, now: Moment) -> Bool {
  claim if result { @may_ask(request, listed, now) }

  star = listed.stars.get(request.about.star) else return false
  observer = listed.observers.first_where(entry => entry.code == request.to) else return false
  asked_at = request.reply_by - policy.reply_time

  // The list may since have given them a second code, under which they'd already reported.
  has_looked = (@history.get(request.about.star) else []).any(report => {
    observer.has_code(report.observer) and report.at >= request.surprise.at
  })

  now < request.reply_by
    and not has_looked
    and observer.suits(star, cases.expected_magnitude(request.surprise), now)
    and observer.dark.night(now) == observer.dark.night(asked_at)
    and @ledger.used(observer, now) <= observer.allowance
}

fn due_requests(
  edit case: Case,
  edit ledger: Ledger,
  about: Subject,
  reports: [Report],
  listed: Roster,
  now: Moment,
) -> List<Notice> {
  claim fills_vacancies(result, topic_of(about), old case, reports, listed, ledger, now)

  // If the star has been taken off the list, nobody more is asked.
  star = listed.stars.get(about.star) else return []
  asked = case.ask_more(edit ledger, listed.observers, star, reports, now)
  requests_to(asked, about, case.surprise, now)
}

fn requests_to(
  asked: [ObserverCode],
  about: Subject,
  surprise: Report,
  now: Moment,
) -> List<Notice> {
  claim every code: ObserverCode {
    count_requests(result, code) == asked.count(to => to == code)
  }

  claim every sent in result {
    sent is :request(request)
      and asked.has(request.to)
      and request.about == about
      and request.surprise == surprise
  }

  claim count_asked(result, topic_of(about)) == asked.size
  claim every to in asked { asks(result, topic_of(about), to) }

  asked.map(to => :request(Request { about, to, surprise, reply_by: now + policy.reply_time }))
}
