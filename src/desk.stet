// All that the worker remembers, and how it responds to reports and to the passing of time. It uses
// no ports. `Desk.handle` joins up the steps, which are in desk/.
import bytes { Bytes }
import ./allowance { Ledger }
import ./cases { Case }
import ./events { Event }
import ./evidence
import ./notice { Announcement, Ending, Lapse, Notice, Request, Subject }
import ./owners { Owners }
import ./policy
import ./range { Direction, Range }
import ./report { ObserverCode, Report, StarName }
import ./roster { Observer, Roster }

part desk/lists, desk/history, desk/screening, desk/closing, desk/asking, desk/endings, desk/terms

// A star's fade and its outburst are separate cases, so that a slip in one direction can't hide a
// real surprise in the other.
pub data Topic { star: StarName, direction: Direction }

fn Topic.opposite(self) -> Topic { Topic { ..self, direction: @direction.opposite() } }

fn subject_of(topic: Topic, case: Case) -> Subject {
  Subject { case: case.number, star: topic.star, kind: topic.direction }
}

type ReportsByStar = Map<StarName, List<Report>>

pub type Desk {
  history: ReportsByStar = Map(),   // Each star's recent reports, without repeats.
  cases: Map<Topic, Case> = Map(),  // The open ones, oldest first.
  // Only an old state has these, from a version that didn't follow events. None is ever added.
  legacy_announcements: Map<Topic, Moment> = Map(),
  ledger: Ledger = Ledger.new(),
  cases_opened: Int = 0,
  events: Map<Topic, Event> = Map(),  // The running ones, oldest first.
  ended: Map<Topic, Moment> = Map(),  // When the last event ended.
  last_owners: Owners = Owners {},    // Only kept to notice an edit to the second codes.
}
  // Each report and each case is kept under its own star.
  claim every star, known in @history {
    every report in known { report.star == star }
  }
  claim every topic, case in @cases {
    case.surprise.star == topic.star and case.direction == topic.direction
  }
  // While an event runs, its star has no case in that direction.
  claim every topic, event in @events {
    (event.about.star, event.about.kind) == (topic.star, topic.direction)
      and event.last_end == @ended.get(topic)
      and not @cases.has(topic)
  }
  // No case rests on a report that's dated up to the last event's end.
  claim every topic, case in @cases { not evidence.is_spent(case.surprise, @ended.get(topic)) }
  // No two cases share a number, and the next one's is free.
  // allow(slow-guard): it's only tested at startup, and few cases are open at a time
  claim every topic, case in @cases {
    case.number <= @cases_opened
      and every other_topic, other in @cases { other.number != case.number or other_topic == topic }
  }

// The field keeps the name that it was saved under, so that old states open.
pub Desk is Bytes { legacy_announcements as "announced" }

pub fn Desk.new() -> Desk { Desk {} }

// A mere check needn't be saved, which would mean writing out all of the last 30 days' reports.
pub data Response { notices: List<Notice>, needs_saving: Bool }

// Takes in any reports that have arrived, and gives the notices that are now due. Those that are
// `waiting` will arrive later, but already count toward ranges and returns.
pub fn Desk.handle(
  edit self,
  reports: [Report],
  roster: Roster,
  now: Moment,
  waiting: [Report] = [],
) -> Response {
  // These are exactly the notices that the steps gave.
  claim Desk.close_cases.calls is [first, second]
    and first.result is some(earlier)
    and second.result is some(later)
    and Desk.end_lost.calls is [timing]
    and timing.result is some(by_time)
    and Desk.receive.calls is [receiving]
    and receiving.result is some(by_reports)
    and Desk.ask_observers.calls is [asking]
    and asking.result is some(asked)
    and result.notices == earlier + by_time + by_reports + oldest_case_first(later, asked)

  // The desk asks to be saved after any report, notice or change to a range.
  claim result.needs_saving
    or (reports.is_empty() and result.notices.is_empty() and (old self).ranges_fit(roster))

  // For a star and direction, announcements and endings alternate.
  claim alternates(result.notices, old @events, @events)

  // Nobody confirms their own surprise, or is asked to look when they already have.
  claim every sent in result.notices { not is_self_confirmed(sent, roster.observers) }
  claim every sent in result.notices {
    if sent is :request(request) { not @is_needless(request, roster.observers) }
  }

  // Nobody is told that a case is refuted unless it was already open.
  claim every sent in result.notices {
    if sent is :lapse(Lapse { about, reason: :refuted }) { about.case <= old @cases_opened }
  }

  // No end is forgotten, and no request or announcement rests on a report that's dated up to one.
  claim every topic, at in old @ended { @ended.get(topic) is some(latest) and latest >= at }
  claim every sent in result.notices { is_after_ends(sent, old @ended) }

  // Whatever was saved, a listed star's cases and events are only judged by ranges that fit the
  // list.
  claim @ranges_fit(roster)
  claim before Desk.close_cases(judged, _, _, _) { judged.ranges_fit(roster) }
  claim before Desk.end_lost(judged, _, _) { judged.ranges_fit(roster) }

  // From the second day on, readings inside the listed range never keep an event running.
  claim before Desk.receive(judged, _, _, _, _, _) { judged.keeps_no_quiet_event(roster, now) }

  edits = @follow_lists(roster)

  // What's already over, such as a case that ran out during a stop, ends before any report is seen.
  opened_before = @cases_opened
  overdue = @close_cases(opened_before, roster, now)
  spec settled = @events
  lost = @end_lost(roster.owners, now)
  spec timed = @events
  returned = @receive(reports, arrivals_by_star(waiting, roster, now), edits.rechecked, roster, now)
  spec received = @events
  closings = @close_cases(opened_before, roster, now)
  requests = @ask_observers(roster, now)
  due = oldest_case_first(closings, requests)

  // Closing cases only starts events, and the two steps in between only end events.
  prove every topic: Topic {
    count_announcements(requests, topic) == 0 and count_endings(requests, topic) == 0
  }

  prove goes_one_way(due, received, @events)
  proof keeps_alternating([], overdue, old @events, old @events, settled)
  proof keeps_alternating(overdue, lost, old @events, settled, timed)
  proof keeps_alternating(overdue + lost, returned, old @events, timed, received)
  proof keeps_alternating(overdue + lost + returned, due, old @events, received, @events)

  notices = overdue + lost + returned + due
  needs_saving = not reports.is_empty() or not notices.is_empty() or edits.has_changed_ranges
  Response { notices, needs_saving }
}

// Cases are numbered as they open. The sort is stable, so each one's requests keep their order.
fn oldest_case_first(closings: [Notice], requests: [Notice]) -> List<Notice> {
  claim is_permutation(result, closings + requests)
  claim every topic: Topic {
    count_announcements(result, topic) == count_announcements(closings + requests, topic)
      and count_endings(result, topic) == count_endings(closings + requests, topic)
  }

  (closings + requests).sorted_by(sent => sent.about().case)
}
