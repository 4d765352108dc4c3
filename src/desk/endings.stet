// Ends the events that have been lost or have returned.
part of desk

fn Desk.end_lost(edit self, owners: Owners, now: Moment) -> List<Notice> {
  claim only_ends_events(result, old self, self)
  claim every topic, event in old @events {
    @events.has(topic) != event.is_lost(@reports_of(topic.star), now)
  }

  claim every topic, event in @events { identical((old @events).get(topic), event) }

  var endings = Map<Topic, Ending>()
  for topic, event in @events {
    invariant every key, ending in endings {
      not _rest.has(key) and @events.get(key) is some(running) and running.can_end_with(ending)
    }

    invariant every key, running in @events {
      _rest.has(key) or endings.has(key) == running.is_lost(@reports_of(key.star), now)
    }

    if event.lost(@history[topic.star], owners, now) is some(ending) { endings[topic] = ending }
  }

  @end_all(endings)
}

// An event can only have returned if its star has new reports, or an edit to a list affects it.
fn Desk.end_returned(
  edit self,
  arrivals: ReportsByStar,
  waiting: ReportsByStar,
  rechecked: Set<Topic>,
  owners: Owners,
  now: Moment,
) -> List<Notice> {
  claim only_ends_events(result, old self, self)
  claim every topic, event in old @events {
    if arrivals.has(topic.star) or rechecked.has(topic) {
      date = if @events.has(topic) { none } else { @ended.get(topic) }
      event.is_first_return(date, @all_reports_of(topic.star, waiting), owners, now)
    } else {
      @events.has(topic)
    }
  }

  var endings = Map<Topic, Ending>()
  for topic, event in @events {
    invariant every key, ending in endings {
      not _rest.has(key)
        and (arrivals.has(key.star) or rechecked.has(key))
        and @events.get(key) is some(running)
        and running.can_end_with(ending)
    }

    invariant every key, running in @events {
      _rest.has(key)
        or not (arrivals.has(key.star) or rechecked.has(key))
        or running.is_first_return(
          endings.get(key)?.ended,
          @all_reports_of(key.star, waiting),
          owners,
          now,
        )
    }

    if not (arrivals.has(topic.star) or rechecked.has(topic)) { continue }
    found = @with_reports(topic.star, waiting, known => event.returned(known, owners, now))
    if found is some(ending) { endings[topic] = ending }
  }

  @end_all(endings)
}

fn Desk.end_all(edit self, endings: Map<Topic, Ending>) -> List<Notice> {
  proved require every topic, ending in endings {
    @events.get(topic) is some(event) and event.can_end_with(ending)
  }

  claim only_ends_events(result, old self, self)
  claim every topic: Topic {
    @events.has(topic) == ((old @events).has(topic) and not endings.has(topic))
      and @ended.get(topic) == (endings.get(topic)?.ended else (old @ended).get(topic))
  }

  var notices = List<Notice>()
  for topic, ending in endings {
    invariant every key: Topic {
      is_done = endings.has(key) and not _rest.has(key)
      count_endings(notices, key) == Int(is_done)
        and @ended.get(key) == if is_done { endings.get(key)?.ended } else { (old @ended).get(key) }
    }

    invariant every sent in notices {
      sent is :ending(given) and endings.get(topic_of(given.about)) == given
    }

    @ended[topic] = ending.ended
    notices.push(:ending(ending))
  }

  @events.retain((topic, _) => not endings.has(topic))
  notices
}
