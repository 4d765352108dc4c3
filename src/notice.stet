// What the worker tells the world.
import json { Json }
import ./cases { LapseReason }
import ./evidence { Confirmation }
import ./range { Direction }
import ./report { ObserverCode, Reading, Report, StarName }

pub type Notice = request(Request) | announcement(Announcement) | lapse(Lapse) | ending(Ending)

pub Notice is Json { tag = :member("type") }

pub data Subject { case: Int, star: StarName, kind: Direction }

pub data Request { about: Subject, to: ObserverCode, surprise: Report, reply_by: Moment }
pub data Announcement { about: Subject, measurements: Confirmation }
pub data Lapse { about: Subject, reason: LapseReason }

pub type EndReason = returned | lost

pub data Ending {
  about: Subject,
  reason: EndReason,
  first_seen: Moment,
  last_seen: Moment,
  ended: Moment,
  peak: Reading,
}

pub fn Notice.about(self) -> Subject {
  match self {
    :request(request) => request.about
    :announcement(announcement) => announcement.about
    :lapse(lapse) => lapse.about
    :ending(ending) => ending.about
  }
}

fn Subject.title(self) -> Text { "case {@case} ({@star} {@kind})" }

pub fn Notice.summary(self) -> Text {
  match self {
    :request(request) => "{request.about.title()}: asked {request.to}"
    :announcement(Announcement { about, measurements }) => {
      credits = [measurements.first, measurements.second].map(report => {
        "{report.observer} at {report.reading.text()}"
      })

      "{about.title()}: confirmed by {credits.join(" and ")}"
    }
    :lapse(lapse) => "{lapse.about.title()}: lapsed, {lapse.reason}"
    :ending(ending) => "{ending.about.title()}: {ending.reason}, after a peak of {ending.peak}"
  }
}
