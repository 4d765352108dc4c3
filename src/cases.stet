// One surprise, from the report that opens its case until it's announced or lapses.
import bytes { Bytes }
import ./allowance { Ledger }
import ./evidence { Confirmation }
import ./owners { Owners }
import ./policy
import ./range { Direction, Range }
import ./report { Magnitude, ObserverCode, Report }
import ./roster { Observer, Roster, Star }

// A case's own record of a request. What the observer receives is a notice.Request.
data SentRequest { observer: ObserverCode, at: Moment, is_answered: Bool = false }

pub type Case {
  pub readonly number: Int,
  pub readonly direction: Direction,
  pub readonly surprise: Report,  // The latest one that's in reach, or failing that the latest.
  pub readonly range: Range,      // What it was compared with, which the desk may widen.
  requests: List<SentRequest> = [],
}

pub Case is Bytes

pub type LapseReason = refuted | unconfirmed
pub type Outcome = confirmed(Confirmation) | lapsed(LapseReason)

pub fn Case.new(number: Int, direction: Direction, surprise: Report, range: Range) -> Case {
  Case { number, direction, surprise, range }
}

// A later surprise gets a whole window of its own, even if the first one was a slip. But the case's
// surprise chooses the equipment, so one that's in reach is kept over one that isn't.
pub fn Case.join(edit self, surprise: Report, range: Range, roster: Roster) {
  // A new surprise brings the range that it was compared with.
  claim if outranks(surprise, old @surprise, roster.observers) {
    @surprise == surprise and @range == range
  } else {
    self == old self
  }

  is_in_reach = roster.reaches(expected_magnitude(surprise))
  was_in_reach = roster.reaches(expected_magnitude(@surprise))
  if (is_in_reach, surprise.at) > (was_in_reach, @surprise.at) {
    (@surprise, @range) = (surprise, range)
  }
}

pub fn Case.widen(edit self, listed: Range) { @range = @range.widened(listed) }

pub fn Case.stretch(edit self, listed: Range) { @range = @range.stretched(listed) }

pub spec fn Case.is_same_but_for_range(self, other: Case) -> Bool {
  (@number, @direction, @surprise) == (other.number, other.direction, other.surprise)
    and @requests == other.requests
}

pub fn Case.note_reply(edit self, code: ObserverCode, owners: Owners) {
  for edit request in @requests {
    if not owners.differ(request.observer, code) { request.is_answered = true }
  }
}

pub type Verdict = announce | lapse(LapseReason) | keep_open

// What has to become of the case now, given the star's reports.
pub spec fn Case.due(
  self,
  reports: [Report],
  owners: Owners,
  last_end: Moment?,
  now: Moment,
) -> Verdict {
  if not (-5m <= now - @surprise.at <= 24h) { return :lapse(:unconfirmed) }
  if evidence.has_confirmation(reports, owners, @range, @direction, last_end, now) {
    return :announce
  }

  if evidence.has_refutation(reports, owners, @range, @direction, @surprise.at) {
    return :lapse(:refuted)
  }

  :keep_open
}

// Given the star's reports, and when its last event in this direction ended, returns how the case
// ends, or none if it stays open.
pub fn Case.outcome(
  self,
  reports: [Report],
  owners: Owners,
  last_end: Moment?,
  now: Moment,
) -> Outcome? {
  claim match @due(reports, owners, last_end, now) {
    :announce => result is some(:confirmed(_))
    :lapse(reason) => result is some(:lapsed(given)) and given == reason
    :keep_open => result is none
  }

  claim if result is some(:confirmed(found)) {
    @range.is_surprise(@direction, found.first.reading)
      and owners.differ(found.first.observer, found.second.observer)
      and every used in [found.first, found.second] {
        reports.has(used)
          and evidence.is_evidence(used, @range, @direction, now)
          and evidence.comes_after(used.at, last_end)
      }
  }

  if not policy.is_in_window(@surprise.at, now) { return :lapsed(:unconfirmed) }
  if evidence.find_confirmation(reports, owners, @range, @direction, last_end, now)
      is some(confirmation) {
    return :confirmed(confirmation)
  }

  if evidence.is_refuted(reports, owners, @range, @direction, since: @surprise.at) {
    return :lapsed(:refuted)
  }

  none
}

// About how faint the star should be, if the surprise is real.
pub fn expected_magnitude(surprise: Report) -> Magnitude {
  match surprise.reading {
    :measured(magnitude) | :fainter_than(magnitude) => magnitude
    :unable => panic("a surprise has a magnitude")
  }
}

// Whether anybody's equipment could check the surprise, whatever their sky or their allowance.
pub spec fn can_be_checked(surprise: Report, observers: [Observer]) -> Bool {
  surprise.reading is :measured(magnitude) | :fainter_than(magnitude)
    and any observer in observers { observer.reach - magnitude >= 0.5 }
}

// Whether a case should rest on the one surprise rather than the other.
pub spec fn outranks(one: Report, other: Report, observers: [Observer]) -> Bool {
  match (can_be_checked(one, observers), can_be_checked(other, observers)) {
    (false, true) => false
    (true, false) => true
    else => one.at > other.at
  }
}

pub spec fn is_suitable(
  code: ObserverCode,
  observers: [Observer],
  star: Star,
  surprise: Report,
  now: Moment,
) -> Bool {
  surprise.reading is :measured(magnitude) | :fainter_than(magnitude)
    and any observer in observers {
      observer.code == code and roster.can_observe(observer, star, magnitude, now)
    }
}

// How many more observers have to be asked, for three replies to be awaited.
pub spec fn Case.vacancies(self, now: Moment) -> Int {
  max(3 - @requests.count(request => not request.is_answered and -5m <= now - request.at < 45m), 0)
}

// Whether the observer has reported since the surprise, under either code.
pub spec fn has_looked(observer: Observer, reports: [Report], surprise: Report) -> Bool {
  any report in reports {
    (report.observer == observer.code or report.observer == observer.second_code)
      and report.at >= surprise.at
  }
}

// Whether the observer has been asked in the last 24 hours, or has reported since the surprise.
pub spec fn Case.involves(self, observer: Observer, reports: [Report], now: Moment) -> Bool {
  was_asked = any request in @requests {
    observer.has_code(request.observer) and -5m <= now - request.at <= 24h
  }

  was_asked or has_looked(observer, reports, @surprise)
}

pub spec fn Case.could_ask(
  self,
  observer: Observer,
  star: Star,
  reports: [Report],
  now: Moment,
) -> Bool {
  @surprise.reading is :measured(magnitude) | :fainter_than(magnitude)
    and roster.can_observe(observer, star, magnitude, now)
    and not @involves(observer, reports, now)
}

// Replaces the observers who have replied or run out of time, and returns the ones to ask now.
pub fn Case.ask_more(
  edit self,
  edit ledger: Ledger,
  observers: [Observer],
  star: Star,
  reports: [Report],
  now: Moment,
) -> List<ObserverCode> {
  proved require roster.is_listed_once(observers)

  claim identical(self, Case { ..old self, requests: @requests })
  claim every code in result { is_suitable(code, observers, star, @surprise, now) }
  claim every observer in observers {
    not (result.has(observer.code) and has_looked(observer, reports, @surprise))
  }

  // Every request is counted, and none goes past the allowance.
  claim every observer in observers {
    count = result.count(code => code == observer.code)
    ledger.used(observer, now) == (old ledger).used(observer, now) + count
      and (count == 0 or ledger.used(observer, now) <= observer.allowance)
  }

  // Every vacancy is filled, unless nobody is left who could be asked.
  claim result.size <= (old self).vacancies(now)
  claim if result.size < (old self).vacancies(now) {
    every observer in observers {
      if (old self).could_ask(observer, star, reports, now) {
        result.has(observer.code) or ledger.used(observer, now) >= observer.allowance
      }
    }
  }

  // If new surprises keep a case open for more than a window, people may be asked again.
  @requests.retain(request => policy.is_in_window(request.at, now))
  awaited = @requests.count(request => {
    not request.is_answered and now - request.at < policy.reply_time
  })

  var asked = List<ObserverCode>()
  if awaited >= policy.asked_at_once { return asked }

  candidates = @candidates(ledger, observers, star, reports, now)
  for index, observer in candidates {
    invariant every done in candidates[..index] {
      asked.has(done.code) or ledger.used(done, now) >= done.allowance
    }

    if awaited + asked.size >= policy.asked_at_once { break }
    if ledger.spend(observer, now) {
      @requests.push(SentRequest { observer: observer.code, at: now })
      asked.push(observer.code)
    }
  }

  asked
}

// The suitable observers who haven't been asked and haven't already looked. To share the work,
// those who have had the fewest requests tonight come first.
fn Case.candidates(
  self,
  ledger: Ledger,
  observers: [Observer],
  star: Star,
  reports: [Report],
  now: Moment,
) -> List<Observer> {
  proved require every request in @requests { -5m <= now - request.at <= 24h }

  claim every observer in result {
    (any other in observers { identical(other, observer) })
      and @could_ask(observer, star, reports, now)
  }

  claim every observer in observers {
    if @could_ask(observer, star, reports, now) {
      any other in result { identical(other, observer) }
    }
  }

  var involved = Set.of(@requests.map(request => request.observer))
  for index, report in reports {
    invariant every request in @requests { involved.has(request.observer) }
    invariant every done in reports[..index] {
      done.at < @surprise.at or involved.has(done.observer)
    }

    invariant every code in involved {
      (any request in @requests { request.observer == code })
        or any sent in reports { sent.observer == code and sent.at >= @surprise.at }
    }

    if report.at >= @surprise.at { involved.add(report.observer) }
  }

  magnitude = expected_magnitude(@surprise)
  var suitable = observers.filter(observer => {
    observer.suits(star, magnitude, now)
      and not involved.has(observer.code)
      and not (observer.second_code is some(second) and involved.has(second))
  })

  suitable.sort_by(observer => ledger.used(observer, now))
  suitable
}
