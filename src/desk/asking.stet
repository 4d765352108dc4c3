// Asks observers to look at the open cases' stars.
part of desk

// Returns the requests that the open cases are due. When allowances run short, the oldest case is
// served first.
fn Desk.ask_observers(edit self, roster: Roster, now: Moment) -> List<Notice> {
  proved require every _, case in @cases { now - case.surprise.at <= 24h }

  // Every request is counted, and none goes past the observer's allowance for the night.
  claim keeps_allowances(result, roster.observers, old @ledger, @ledger, now)

  // Only an observer who suits the star, and hasn't already looked, is asked about it.
  claim every sent in result { sent is :request(request) and @may_ask(request, roster, now) }

  // A request is about an open case's surprise, which was seen in the last 24 hours.
  claim every sent in result {
    sent is :request(request)
      and (old @cases).get(topic_of(request.about)) is some(case)
      and (request.about.case, request.surprise) == (case.number, case.surprise)
      and request.surprise.star == request.about.star
      and now - request.surprise.at <= 24h
  }

  claim every sent in result { is_after_ends(sent, @ended) }

  // Each case gets all the requests that it's due.
  claim every topic, case in old @cases {
    fills_vacancies(result, topic, case, @reports_of(topic.star), roster, @ledger, now)
  }

  // Nothing changes but the record of who has been asked.
  claim identical(self, Desk { ..old self, cases: @cases, ledger: @ledger })
  claim every topic: Topic {
    (was, case) = ((old @cases).get(topic), @cases.get(topic))
    (case?.number, case?.surprise, case?.range) == (was?.number, was?.surprise, was?.range)
  }

  var notices = List<Notice>()
  for topic, edit case in @cases {
    // The cases share one ledger, so the allowance holds across all of them together.
    invariant keeps_allowances(notices, roster.observers, old @ledger, @ledger, now)
    invariant every key, open in old @cases {
      not _rest.has(key) or identical(@cases.get(key), open)
    }

    invariant every key, open in old @cases {
      _rest.has(key)
        or fills_vacancies(notices, key, open, @reports_of(key.star), roster, @ledger, now)
    }

    spec earlier = @ledger
    about = subject_of(topic, case)
    requests = due_requests(edit case, edit @ledger, about, @history[topic.star], roster, now)

    // This case is now served, and the earlier ones still are.
    prove every key, open in old @cases {
      if key == topic or not _rest.has(key) {
        fills_vacancies(notices + requests, key, open, @reports_of(key.star), roster, @ledger, now)
      }
    } by {
      stays_filled(
        notices,
        requests,
        key,
        open,
        @reports_of(key.star),
        roster,
        earlier,
        @ledger,
        now,
      )
    }

    notices.append(requests)
  }

  notices
}

fn due_requests(
  edit case: Case,
  edit ledger: Ledger,
  about: Subject,
  reports: [Report],
  roster: Roster,
  now: Moment,
) -> List<Notice> {
  claim fills_vacancies(result, topic_of(about), old case, reports, roster, ledger, now)

  // If the star has been taken off the list, nobody more is asked.
  star = roster.stars.get(about.star) else return []
  asked = case.ask_more(edit ledger, roster.observers, star, reports, now)
  requests_to(asked, about, case.surprise, now)
}

fn requests_to(
  asked: [ObserverCode],
  about: Subject,
  surprise: Report,
  now: Moment,
) -> List<Notice> {
  claim every code: ObserverCode {
    count_requests(result, code) == asked.count(to => to == code)
  }

  claim every sent in result {
    sent is :request(request)
      and asked.has(request.to)
      and request.about == about
      and request.surprise == surprise
  }

  claim count_asked(result, topic_of(about)) == asked.size
  claim every to in asked { asks(result, topic_of(about), to) }

  asked.map(to => :request(Request { about, to, surprise, reply_by: now + policy.reply_time }))
}

// Whether a request that a crash held up may still go out. The ledger has already counted it.
pub fn Desk.may_still_send(self, request: Request, roster: Roster, now: Moment) -> Bool {
  claim if result { @may_ask(request, roster, now) }

  star = roster.stars.get(request.about.star) else return false
  observer = roster.observers.first_where(entry => entry.code == request.to) else return false
  asked_at = request.reply_by - policy.reply_time

  // The list may since have given them a second code, under which they'd already reported.
  has_looked = (@history.get(request.about.star) else []).any(report => {
    observer.has_code(report.observer) and report.at >= request.surprise.at
  })

  now < request.reply_by
    and not has_looked
    and observer.suits(star, cases.expected_magnitude(request.surprise), now)
    and observer.dark.night(now) == observer.dark.night(asked_at)
    and @ledger.used(observer, now) <= observer.allowance
}
