// Closes cases, with an announcement or a lapse.
part of desk

// Closes each case that's confirmed, refuted or out of time, and returns the announcements and
// lapses. Nobody has heard of the cases that are numbered after `opened_before`.
fn Desk.close_cases(edit self, opened_before: Int, roster: Roster, now: Moment) -> List<Notice> {
  proved require @ranges_fit(roster)

  // Every announcement or lapse that's due is given, and every other case stays open.
  claim every topic, case in old @cases {
    verdict = (old self).verdict_on(topic, case, roster.owners, now)
    @cases.has(topic) == (verdict is :keep_open)
      and (carries_out(result, topic, verdict) or goes_untold(case, verdict, opened_before))
  }

  // No other notice is given. An announcement rests on two observers' measurements, one of which is
  // itself a surprise.
  claim every sent in result { (old self).is_due(sent, opened_before, roster.owners, now) }
  claim every sent in result { is_after_ends(sent, @ended) }

  // A case is closed for good, so none gets two announcements or lapses, now or later.
  claim every sent in result { @is_closed(sent.about().case) }
  claim every number: Int {
    count_closings(result, number) <= 1 and if (old self).is_closed(number) { @is_closed(number) }
  }

  claim starts_events(result, old self, @events, now) and goes_one_way(result, old @events, @events)

  // No case is opened, and the others only change if a new event stretches their ranges.
  claim @ranges_fit(roster) and differ_only_in_range(old @cases, @cases)
  claim every topic, case in @cases {
    was = (old @cases).get(topic)?.range
    case.range
      == if @has_event(topic.star) { stretched_by_list(was, topic.star, roster) } else { was }
  }

  claim identical(self, Desk { ..old self, cases: @cases, events: @events })

  var notices = List<Notice>(), closed = Set<Topic>()
  for topic, case in @cases {
    invariant starts_events(notices, old self, @events, now)
    invariant every key: Topic {
      Int(@events.has(key)) == Int((old @events).has(key)) + count_announcements(notices, key)
        and count_endings(notices, key) == 0
    }

    invariant every key, event in @events {
      topic_of(event.about) == key
        and event.last_end == @ended.get(key)
        and event_fits_list(event, key.star, roster)
        and (closed.has(key) or not @cases.has(key))
    }

    invariant every key in closed { not _rest.has(key) }
    invariant every key, open in @cases {
      count_closings(notices, open.number) <= Int(closed.has(key))
    }

    invariant every number: Int { count_closings(notices, number) <= 1 }
    invariant every sent in notices { closed.has(topic_of(sent.about())) }
    invariant every sent in notices { (old self).is_due(sent, opened_before, roster.owners, now) }
    invariant every key, open in @cases {
      verdict = (old self).verdict_on(key, open, roster.owners, now)
      _rest.has(key)
        or (closed.has(key) == (verdict is not :keep_open)
          and (carries_out(notices, key, verdict) or goes_untold(open, verdict, opened_before)))
    }

    last_end = @ended.get(topic)
    outcome = case.outcome(@history[topic.star], roster.owners, last_end, now) else continue
    closed.add(topic)
    about = subject_of(topic, case)
    match outcome {
      :confirmed(measurements) => {
        announcement = Announcement { about, measurements }
        listed = roster.stars.get(topic.star)?.listed
        @events[topic] = Event.new(announcement, case.range, listed, last_end, now)
        notices.push(:announcement(announcement))
      }
      :lapsed(:refuted) if case.number > opened_before => {}
      :lapsed(reason) => notices.push(:lapse(Lapse { about, reason }))
    }
  }

  @cases.retain((topic, _) => not closed.has(topic))
  _ = @fit_cases(roster)  // A new event stretches its star's case in the other direction.
  notices
}
