// All that the worker remembers, and how it responds to reports and to the passing of time. It uses
// no ports.
import ./allowance { Ledger }
import ./cases { Case }
import ./notice { Announcement, Lapse, Notice, Request, Subject }
import ./policy
import ./range { Direction, Range }
import ./report { Report, StarName }
import ./roster { Roster }

// A star's fade and its outburst are separate cases, so that a slip in one direction can't hide a
// real surprise in the other.
pub data Topic { star: StarName, direction: Direction }

pub type Desk {
  history: Map<StarName, List<Report>> = Map(),  // Each star's recent reports, without repeats.
  cases: Map<Topic, Case> = Map(),               // The open ones, oldest first.
  announced: Map<Topic, Moment> = Map(),
  ledger: Ledger = Ledger.new(),
  cases_opened: Int = 0,
}

pub fn Desk.new() -> Desk { Desk {} }

pub fn is_worth_screening(report: Report, listed: Roster, now: Moment) -> Bool {
  policy.is_recent(report.at, now) and listed.stars.has(report.star)
}

// Takes in reports, which may open cases or answer requests. A report that it already has changes
// nothing, so it's safe to pass an upload again after a crash.
pub fn Desk.receive(edit self, reports: [Report], listed: Roster, now: Moment) {
  for _, edit known in @history { known.retain(report => now - report.at <= policy.recent_for) }

  arrivals = reports.filter(report => is_worth_screening(report, listed, now))
  for star, arrived in arrivals.group_by(report => report.star) {
    fresh = @remember(star, arrived).filter(report => policy.is_fresh(report.at, now))
    if fresh.is_empty() { continue }

    recent = range.recent_range(@history[star], listed.stars[star].usual, now)
    for report in fresh {
      for direction in Direction.all { @screen(report, direction, recent, now) }
    }
  }
}

// Adds reports to a star's history, and returns the ones that are new.
fn Desk.remember(edit self, star: StarName, arrived: [Report]) -> List<Report> {
  edit known = @history.get_or_insert(star, [])
  var seen = Set.of(known), added = List<Report>()
  for report in arrived {
    if seen.add(report) { added.push(report) }
  }

  known.extend(added)
  added
}

fn Desk.screen(edit self, report: Report, direction: Direction, recent: Range, now: Moment) {
  topic = Topic { star: report.star, direction }
  is_surprise = recent.is_surprise(direction, report.reading)
  if edit @cases.get(topic) is some(case) {
    case.note_reply(report.observer)
    if is_surprise { case.join(report, recent) }
  } else if is_surprise and not @was_just_announced(topic, now) {
    @cases_opened += 1
    @cases[topic] = Case.new(@cases_opened, direction, report, recent)
  }
}

fn Desk.was_just_announced(self, topic: Topic, now: Moment) -> Bool {
  @announced.get(topic) is some(at) and now - at < policy.quiet_for
}

// Moves each open case on, and returns the notices to send. When allowances run short, the oldest
// case is served first.
pub fn Desk.review(edit self, listed: Roster, now: Moment) -> List<Notice> {
  var notices = List<Notice>(), closed = Set<Topic>()
  for topic, edit case in @cases {
    about = Subject { case: case.number, star: topic.star, kind: topic.direction }
    reports = @history[topic.star]
    match case.outcome(reports, now) {
      some(:confirmed(measurements)) => {
        notices.push(:announcement(Announcement { about, measurements }))
        @announced[topic] = now
        closed.add(topic)
      }
      some(:lapsed(reason)) => {
        notices.push(:lapse(Lapse { about, reason }))
        closed.add(topic)
      }
      // If the star has been taken off the list, nobody more is asked.
      none => if listed.stars.get(topic.star) is some(star) {
        for to in case.ask_more(edit @ledger, listed.observers, star, reports, now) {
          reply_by = now + policy.reply_time
          notices.push(:request(Request { about, to, surprise: case.surprise, reply_by }))
        }
      }
    }
  }

  @cases.retain((topic, _) => not closed.has(topic))
  notices
}
