// Counts the requests that each observer has had, so that nobody gets too many in a night.
import bytes { Bytes }
import ./report { ObserverCode }
import ./roster { DarkHours, Observer }

// This keeps times and not a count, so that it stays right when an observer's hours are edited.
pub type Ledger { pub readonly asked: Map<ObserverCode, List<Moment>> }

pub Ledger is Bytes

pub fn Ledger.new() -> Ledger { Ledger { asked: Map() } }

// How many requests the observer has had in the night that includes `at`. Their second code may
// have been a first one earlier in the night.
pub fn Ledger.used(self, observer: Observer, at: Moment) -> Int {
  to_first = @sent_to(observer.code, observer.dark, at)
  second = observer.second_code else return to_first
  to_first + @sent_to(second, observer.dark, at)
}

fn Ledger.sent_to(self, code: ObserverCode, dark: DarkHours, at: Moment) -> Int {
  times = @asked.get(code) else return 0
  times.count(time => dark.night(time) == dark.night(at))
}

// A request counts for the whole of its night, so the reviews of one night share one allowance.
pub proof fn count_lasts_all_night(ledger: Ledger, observer: Observer, one: Moment, other: Moment) {
  require observer.dark.night(one) == observer.dark.night(other)

  claim ledger.used(observer, one) == ledger.used(observer, other)
    and ledger.used(observer, one) >= 0
}

// Counts one more request, or returns false if tonight's allowance is used up.
pub fn Ledger.spend(edit self, observer: Observer, now: Moment) -> Bool {
  proved require observer.second_code != observer.code

  claim result == ((old self).used(observer, now) < observer.allowance)
  claim @used(observer, now) == (old self).used(observer, now) + Int(result)
  claim every other: ObserverCode {
    other == observer.code or @asked.get(other) == (old @asked).get(other)
  }

  // No request is forgotten until the night after next.
  claim every at: Moment {
    if observer.dark.night(at) >= observer.dark.night(now) - 1 {
      @used(observer, at) >= (old self).used(observer, at)
    }
  }

  if @used(observer, now) >= observer.allowance { return false }

  // Last night is kept too, in case the clock is set back.
  edit times = @asked.get_or_insert(observer.code, [])
  times.retain(time => observer.dark.night(time) >= observer.dark.night(now) - 1)
  times.push(now)
  true
}
