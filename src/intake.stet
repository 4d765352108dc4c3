// Takes uploads from the inbox, and picks out the reports that are recent enough to screen.
import io
import printf
import tasks
import ./desk
import ./folders { Folders }
import ./lane { Lane }
import ./policy
import ./report { Report }
import ./roster { Roster }
import ./triage { Urgency }
import ./upload { Upload }

// Whole uploads are screened together, so that tonight's report is compared with last week's
// wherever that is in the file.
pub data Batch {
  uploads: List<Text> = [],
  reports: List<Report> = [],
  waiting: List<Report> = [],  // The fresh reports that are still held, for a later batch.
}

// The listings of the inbox are numbered, and each upload has the number of the one that found it.
// That's 0 if an earlier run found it.
type Listing = Int

type Scan {
  source: Upload,
  found_in: Listing,
  reports: List<Report> = [],
  has_tonights: Bool = false,
  future_count: Int = 0,
}

type Job = take_from_inbox(Text, Listing) | read(Scan)

fn Job.found_in(self) -> Listing {
  match self {
    :take_from_inbox(_, listing) => listing
    :read(scan) => scan.found_in
  }
}

pub type Intake {
  layout: Folders,
  lanes: Map<Urgency, Lane<Job>>,
  queued: Set<Text> = Set(),   // The names in the inbox that are already in a lane.
  refused: Set<Text> = Set(),  // The names in the inbox that we've already complained about.
  last_listing: Listing = 0,
  next_listing: MonotonicTime,
  held: List<Scan> = [],      // Uploads with tonight's reports, which wait for the recent ones.
  finished: List<Scan> = [],  // The other uploads that have been read.
}

// How many pieces a round reads from a lane, which is all that tonight's uploads have to wait for.
fn Intake.turns(self, urgency: Urgency) -> Int {
  match urgency {
    // A held report may be waiting for either lane, so a crowd in one mustn't slow the other.
    :tonight | :recent => min(@lanes[:tonight].size() + @lanes[:recent].size(), 100)
    // Tonight's reports can take many rounds, and wait for these in each of them.
    :old => min(@lanes[:old].size(), if @is_tonight_waiting() { 1 } else { 8 })
  }
}

fn Intake.is_tonight_waiting(self) -> Bool {
  @lanes[:tonight].size() > 0 or (@held.size > 0 and @lanes[:recent].size() > 0)
}

// Begins with the uploads that an earlier run took and didn't begin to archive.
pub fn Intake.resume(layout: Folders) -> Intake {
  var lanes = Map.of(Urgency.all, urgency => (urgency, Lane<Job>.new()))
  for name in reverse io.list_names(layout.screening()) {
    urgency = triage.urgency_of(io.open("{layout.screening()}/{name}"), Clock.now())
    lanes[urgency].add(:read(Scan.new(layout, name, found_in: 0)))
  }

  Intake { layout, lanes, next_listing: Clock.monotonic() }
}

pub fn Intake.is_idle(self) -> Bool { @has_read_all() and @held.is_empty() }

fn Intake.has_read_all(self) -> Bool { @lanes.all((_, jobs) => jobs.size() == 0) }

// Looks at what has arrived, and reads some pieces from each lane. So tonight's uploads never wait
// for a long notebook to be read, or for a great many short ones. Returns the uploads that are
// ready for the desk.
pub fn Intake.next_round(edit self, roster: Roster) -> Batch {
  if Clock.monotonic() >= @next_listing or @has_read_all() {
    // Tonight's reports wait for the listing after their own, so that's made at once.
    if @queue_arrivals() { _ = @queue_arrivals() }
  }

  for urgency in Urgency.all {
    for _ in 0..@turns(urgency) {
      scan = @take_turn(urgency, roster) else continue
      if scan.has_tonights { @held.push(scan) } else { @finished.push(scan) }
    }
  }

  @release()
}

// Tonight's reports are compared with the range only once, so they're held until every upload from
// the last 30 days that was there before them has been read. A listing can miss an upload that
// arrives while it's being made, and still show a later one, so that takes the next listing too.
fn Intake.release(edit self) -> Batch {
  complete = @last_complete_listing()
  var batch = Batch {}
  for scan in replace(edit @held, []) {
    if scan.found_in < complete { batch.add(scan) } else { @held.push(scan) }
  }

  // The desk saves all of its history after each batch, so it gets a backlog in as few as we can.
  if batch.uploads.is_empty() and not @is_backlog_due() { return batch }

  for scan in replace(edit @finished, []) { batch.add(scan) }

  // A range or a return may depend on any report of an upload that's still held.
  for edit scan in @held {
    batch.reports.append(scan.take_history())
    batch.waiting.extend(scan.reports)
  }

  batch
}

// Whether the finished uploads should go by themselves: there are none of tonight's to go with, and
// all that's left to read was found after the first of them.
fn Intake.is_backlog_due(self) -> Bool {
  if @held.size > 0 or @lanes[:tonight].size() > 0 { return false }

  first = @finished.first() else return false
  not @lanes.any((_, jobs) => jobs.any(job => job.found_in() <= first.found_in))
}

// Up to this listing, every upload from the last 30 days has been read.
fn Intake.last_complete_listing(self) -> Listing {
  var complete = @last_listing
  for urgency in [Urgency.tonight, :recent] {
    oldest = @lanes[urgency].map(job => job.found_in()).min() else continue
    complete = min(complete, oldest - 1)
  }

  complete
}

// Lists the inbox, and returns whether that added any uploads to the lanes.
fn Intake.queue_arrivals(edit self) -> Bool {
  queued_before = @queued.size

  // New arrivals go to the front, so that a backlog doesn't leave them in the inbox, where the next
  // upload of the same name would replace them.
  for name in reverse @new_arrivals() {
    urgency = @glance_at(name) else continue
    @queued.add(name)
    @lanes[urgency].add(:take_from_inbox(name, @last_listing))
  }

  @queued.size > queued_before
}

fn Intake.new_arrivals(edit self) -> List<Text> {
  started = Clock.monotonic()
  @last_listing += 1
  names = io.list_names(@layout.inbox()).filter(name => not @queued.has(name) and is_upload(name))

  // Listing a crowded inbox in every round would take longer than reading it.
  @next_listing = started + (Clock.monotonic() - started) * 10
  names
}

fn is_upload(name: Str) -> Bool {
  not name.starts_with(".") and name.lower_ascii().ends_with(".csv")
}

fn Intake.glance_at(edit self, name: Str) -> Urgency? {
  triage.urgency_of(try @open_if_ready(name), Clock.now())
}

// Reads a piece of the lane's next upload, and returns that upload if it has ended.
fn Intake.take_turn(edit self, urgency: Urgency, roster: Roster) -> Scan? {
  var scan = match try @lanes[urgency].pop() {
    :take_from_inbox(name, found_in) => try @take_from_inbox(name, found_in)
    :read(begun) => begun
  }

  scan.read_piece(roster)
  if scan.source.is_finished { return scan }

  @lanes[urgency].put_back(:read(scan))
  none
}

fn Intake.take_from_inbox(edit self, name: Str, found_in: Listing) -> Scan? {
  @queued.swap_remove(name)
  _ = try @open_if_ready(name)  // It may have changed while it waited for its turn.

  path: Path = "{@layout.inbox()}/{name}"
  kept_name = unique_name(name)
  io.rename(path, "{@layout.screening()}/{kept_name}") catch e {
    if e.reason is :missing and not io.exists(path) { return none }
    fail e
  }

  @refused.swap_remove(name)
  Scan.new(@layout, kept_name, found_in)
}

// If we took a file that we can't read, it would stop every later run.
fn Intake.open_if_ready(edit self, name: Str) -> io.File? {
  if not tasks.yield_now() { fail io.error(@layout.inbox(), :canceled) }

  opened = open_if_complete("{@layout.inbox()}/{name}") catch e {
    if e.reason is :missing { return none }  // Its sender took it back.
    if e.reason is not :denied { fail e }
    if @refused.add(name) { Log.line("left in the inbox: {e}") }
    none
  }

  file = try take opened
  if not @layout.is_output(file.stat()) { return file }
  if @refused.add(name) {
    Log.line("left in the inbox: {name} is archive.csv or rejected.txt")
  }

  none
}

fn open_if_complete(path: Path) -> io.File? {
  if io.stat_no_follow(path)?.kind != :file { return none }

  file = io.open(path)
  if io.is_open_for_writing(path) == true { none } else { file }
}

// People reuse names such as tonight.csv. The result sorts by arrival, and fits in a file's name.
fn unique_name(name: Str) -> Text {
  ending = printf.replace_control_chars(name).first_bytes(160)
  "{Clock.now().ms()}-{Random.below(1 << 32).hex(8)}-{ending}"
}

fn Scan.new(layout: Folders, name: Str, found_in: Listing) -> Scan {
  Scan { source: Upload.new(layout.screening(), name), found_in }
}

fn Scan.read_piece(edit self, roster: Roster) {
  now = Clock.now()
  @source.read_piece(line => {
    // A bad line is reported when the upload is archived.
    parsed = line.parse() catch _ { return }
    found = parsed else return
    if policy.is_future(found.at, now) { @future_count += 1 }
    if policy.is_in_window(found.at, now) { @has_tonights = true }
    if desk.is_worth_screening(found, roster, now) { @reports.push(found) }
  })
}

// Removes and returns the reports that are too old to be compared with the range.
fn Scan.take_history(edit self) -> List<Report> {
  now = Clock.now()
  history = @reports.filter(sent => now - sent.at > policy.fresh_for)
  @reports.retain(sent => now - sent.at <= policy.fresh_for)
  history
}

fn Batch.add(edit self, take scan: Scan) {
  if scan.future_count > 0 {
    Log.line("{scan.source.name}: {scan.future_count} dated in the future, so not screened")
  }

  @uploads.push(scan.source.name)
  @reports.append(scan.reports)
}
