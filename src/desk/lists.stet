// Keeps the open cases and the running events in step with the two lists, which may be edited
// between runs.
part of desk

// What the desk found when it compared itself with the lists.
data Edits {
  has_changed_ranges: Bool,
  rechecked: Set<Topic>,  // The events that may now have returned, by the reports already held.
}

// Brings the desk into step with both lists. They're only read at startup, so only a run's first
// call finds any edits.
fn Desk.follow_lists(edit self, roster: Roster) -> Edits {
  claim @ranges_fit(roster)
  claim result.has_changed_ranges != (old self).ranges_fit(roster)
  claim every topic: Topic {
    result.rechecked.has(topic)
      == ((old @events).get(topic) is some(event)
        and (roster.owners != old @last_owners or not event_fits_list(event, topic.star, roster)))
  }

  // No case or event is dropped, and no range grows more than it has to.
  claim every topic: Topic {
    @cases.get(topic)?.range == (old self).fitted_range(topic, roster)
      and @events.get(topic)?.range
        == widened_by_list((old @events).get(topic)?.range, topic.star, roster)
  }

  var rechecked = @fit_events(roster)
  has_changed_ranges = @fit_cases(roster) or not rechecked.is_empty()

  // Reports that were one observer's may now be two observers', and make a return. This needn't
  // be saved, since the next run would just check again.
  if roster.owners != @last_owners {
    rechecked = Set.of(@events.keys())
    @last_owners = roster.owners
  }

  Edits { has_changed_ranges, rechecked }
}

// Has each event go by its star's listed range, and returns those that didn't already.
fn Desk.fit_events(edit self, roster: Roster) -> Set<Topic> {
  claim every topic, event in @events { event_fits_list(event, topic.star, roster) }
  claim every topic: Topic {
    was = (old @events).get(topic)
    @events.get(topic)?.range == widened_by_list(was?.range, topic.star, roster)
      and result.has(topic)
        == (was is some(event) and not event_fits_list(event, topic.star, roster))
  }

  var changed = Set<Topic>()
  for topic, edit event in @events {
    invariant every key: Topic {
      was = (old @events).get(key)
      if _rest.has(key) {
        identical(@events.get(key), was) and not changed.has(key)
      } else {
        @events.get(key)?.range == widened_by_list(was?.range, key.star, roster)
          and changed.has(key)
            == (was is some(saved) and not event_fits_list(saved, key.star, roster))
      }
    }

    star = roster.stars.get(topic.star) else continue
    if event.follow_list(star.listed) { changed.add(topic) }
  }

  changed
}

// Widens each case's range, or stretches it if its star has an event running. Returns whether that
// changed any.
fn Desk.fit_cases(edit self, roster: Roster) -> Bool {
  claim @cases_fit(roster) and result != (old self).cases_fit(roster)
  claim every topic: Topic {
    @cases.get(topic)?.range == (old self).fitted_range(topic, roster)
  }

  claim differ_only_in_range(old @cases, @cases)

  var has_changed = false
  for topic, edit case in @cases {
    invariant every key: Topic {
      @cases.get(key)?.range
        == if _rest.has(key) {
          (old @cases).get(key)?.range
        } else {
          (old self).fitted_range(key, roster)
        }
    }

    invariant has_changed == any key, was in old @cases {
      not _rest.has(key) and was.range != (old self).fitted_range(key, roster)
    }

    star = roster.stars.get(topic.star) else continue
    was = case.range
    if @events.has(topic.opposite()) { case.stretch(star.listed) } else { case.widen(star.listed) }
    if case.range != was { has_changed = true }
  }

  has_changed
}
