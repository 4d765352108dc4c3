// Takes uploads from the inbox, and picks out the reports that are recent enough to screen.
import io
import printf
import tasks
import ./desk
import ./folders { Folders }
import ./policy
import ./report { Report }
import ./roster { Roster }
import ./upload { Upload }

// Whole uploads are screened together, so that tonight's report is compared with last week's
// wherever that is in the file.
pub data Batch { uploads: List<Text> = [], reports: List<Report> = [] }

type Scan { source: Upload, reports: List<Report> = [], future_count: Int = 0 }

pub type Intake {
  layout: Folders,
  scans: List<Scan> = [],
  unreadable: Set<Text> = Set(),  // The names in the inbox that we've already complained about.
}

// Begins with the uploads that an earlier run took and didn't finish screening.
pub fn Intake.resume(layout: Folders) -> Intake {
  var intake = Intake { layout }
  for name in io.list_names(layout.screening()) { intake.add(name) }
  intake
}

fn Intake.add(edit self, name: Str) {
  @scans.push(Scan { source: Upload.new(@layout.screening(), name) })
}

pub fn Intake.is_idle(self) -> Bool { @scans.is_empty() }

// Takes what has arrived, reads one piece of every upload, and returns the ones that have ended.
// So a short upload is never kept waiting while a long one is read.
pub fn Intake.next_round(edit self, listed: Roster) -> Batch {
  for name in io.list_names(@layout.inbox()) {
    if is_upload(name) { @take_from_inbox(name) }
  }

  var batch = Batch {}
  for edit scan in @scans {
    scan.read_piece(listed)
    if scan.source.is_finished {
      batch.uploads.push(scan.source.name)
      batch.reports.append(replace(edit scan.reports, []))
      if scan.future_count > 0 {
        Log.line("{scan.source.name}: {scan.future_count} dated in the future, so not screened")
      }
    }
  }

  @scans.retain(scan => not scan.source.is_finished)
  batch
}

fn is_upload(name: Str) -> Bool {
  not name.starts_with(".") and name.lower_ascii().ends_with(".csv")
}

fn Intake.take_from_inbox(edit self, name: Str) {
  if not tasks.yield_now() { fail io.error(@layout.inbox(), :canceled) }

  path: Path = "{@layout.inbox()}/{name}"
  is_complete = is_ready(path) catch e {
    if e.reason is :missing { return }  // Its sender took it back.
    if e.reason is not :denied { fail e }
    if @unreadable.add(name) { Log.line("left in the inbox: {e}") }
    return
  }

  if not is_complete { return }

  kept_name = unique_name(name)
  io.rename(path, "{@layout.screening()}/{kept_name}") catch e {
    if e.reason is :missing and not io.exists(path) { return }
    fail e
  }

  @unreadable.swap_remove(name)
  @add(kept_name)
}

fn is_ready(path: Path) -> Bool {
  if io.stat_no_follow(path)?.kind != :file { return false }

  // If we took a file that we can't read, it would stop every later run.
  _ = io.open(path)
  io.is_open_for_writing(path) != true
}

// People reuse names such as tonight.csv. The result sorts by arrival, and fits in a file's name.
fn unique_name(name: Str) -> Text {
  ending = printf.replace_control_chars(name).first_bytes(160)
  "{Clock.now().ms()}-{Random.below(1 << 32).hex(8)}-{ending}"
}

fn Scan.read_piece(edit self, listed: Roster) {
  now = Clock.now()
  @source.read_piece((_, line) => {
    // A bad line is reported when the upload is archived.
    parsed = report.parse_line(line) catch _ { return }
    found = parsed else return
    if policy.is_future(found.at, now) { @future_count += 1 }
    if desk.is_worth_screening(found, listed, now) { @reports.push(found) }
  })
}
