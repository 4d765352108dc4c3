// The numbers that the spec leaves open, and the ages of a report that follow from them.
import ./report { Magnitudes }

// Only an observation this young can open a case, or count as a reply.
pub const fresh_for = 12h

// Both of an announcement's measurements have to be this young. A case lapses when its surprise
// no longer is.
pub const window = 24h

// A star's recent range comes from observations this young.
pub const recent_for = 24h * 30

// A reading of an outburst or a fade stays out of the recent range for this long.
pub const unsettled_for = 24h * 7

// How far ahead an observer's clock may be. A later time is a mistake.
pub const clock_slack = 5m

// How far outside the recent range a reading has to be to surprise us.
pub const surprise_margin: Magnitudes = 1.0

// How far apart two measurements may be and still agree.
pub const tolerance: Magnitudes = 0.5

// Until this many observers have measured a star lately, its listed range counts as recent.
pub const observers_for_range = 3

// Lower than this many degrees, a star is too hazy to measure.
pub const min_altitude = 20.0

// How many observers a case waits for at one time, and how long it waits for each.
pub const asked_at_once = 3
pub const reply_time = 45m

// Reports that are dated longer than this after an announcement go by the event's stretched range.
pub const stretched_after = 24h

// An event is lost when its latest sighting is older than this.
pub const lost_after = 24h * 7

// A legacy announcement, made by a version that didn't follow events, blocks new cases this long.
pub const legacy_block_for = 24h * 7

pub fn is_future(at: Moment, now: Moment) -> Bool { at - now > clock_slack }

pub fn is_fresh(at: Moment, now: Moment) -> Bool {
  now - at <= fresh_for and not is_future(at, now)
}

pub fn is_in_window(at: Moment, now: Moment) -> Bool {
  now - at <= window and not is_future(at, now)
}

pub fn is_recent(at: Moment, now: Moment) -> Bool {
  now - at <= recent_for and not is_future(at, now)
}
