// The three tasks that run side by side: the intake reads uploads, the desk screens them and
// watches the time, and the archivist files them afterward.
import io
import queue
import system
import tasks
import ./archive
import ./desk { Desk, Response }
import ./folders { Folders }
import ./intake { Batch, Intake }
import ./roster { Roster }
import ./store { State }

const inbox_interval = 1s

// Without new reports, the cases are still reviewed this often, for timeouts and for nightfall.
const review_interval = 30s

shared port ToScreen = queue.Queue<Batch> { handle }
shared port ToFile = queue.Queue<Text> { handle }

fn to_screen(take request: queue.Request<Batch>) -> queue.Response<Batch> {
  ToScreen.handle(request)
}

fn to_file(take request: queue.Request<Text>) -> queue.Response<Text> { ToFile.handle(request) }

// Works until it's canceled, or with `once` until the inbox is empty. If one task fails they all
// stop, and the next run carries on from what's on the disk.
pub fn run(layout: Folders, roster: Roster, once: Bool) {
  layout.prepare()
  var state = store.recover(layout, roster, Clock.now())
  archive.recover(layout)
  unfiled = io.list_names(layout.filing())

  // The second queue has no limit, so that the desk never waits for the archivist.
  with ToScreen = queue.Queue<Batch>.new(1), ToFile = queue.Queue<Text>.new(system.no_limit) {
    _ = tasks.all(
      () => run_desk(edit state, layout, roster),
      () => run_intake(layout, roster, once),
      () => run_archivist(layout, unfiled),
    )
  }
}

fn run_intake(layout: Folders, roster: Roster, once: Bool) {
  var uploads = Intake.resume(layout)
  loop {
    batch = uploads.next_round(roster)
    if not batch.uploads.is_empty() and not queue.put(to_screen, batch) { return }
    if uploads.is_idle() and (once or tasks.sleep(inbox_interval) is not :woke) { break }
  }

  queue.close(to_screen)
}

// It waits before its first review, so that replies which came while the worker was stopped are
// read before their requests time out.
fn run_desk(edit state: State, layout: Folders, roster: Roster) {
  // The desk only goes to the disk to save its decisions, however many uploads there are.
  claim never uses files except [State.commit]

  loop {
    next = tasks.limit_waits(review_interval, () => queue.pop(to_screen))
    if tasks.is_canceled() { return }

    batch = if next is :ok(arrived) { arrived } else { Batch {} }
    screen(edit state, layout, roster, batch)
    for name in batch.uploads {
      if not queue.put(to_file, name) { return }
    }

    if next is :done { break }
  }

  queue.close(to_file)
}

fn screen(edit state: State, layout: Folders, roster: Roster, batch: Batch) {
  // The desk is given all of the batch.
  claim before Desk.handle(_, reports, _, _, waiting) {
    reports == batch.reports and waiting == batch.waiting
  }

  // The notices that are committed are the desk's, and none of the desk's is left out.
  claim before State.commit(_, _, committed) {
    any Desk.handle(_, _, _, _, _) returned given { given.notices == committed }
  }

  claim after Desk.handle(_, _, _, _, _) returned given {
    (given.notices.is_empty() and not given.needs_saving) or State.commit called
  }

  Response { notices, needs_saving } =
    state.desk.handle(batch.reports, roster, Clock.now(), batch.waiting)
  if not needs_saving { return }

  // A signal mustn't leave an announcement waiting for the next run.
  tasks.uncanceled(forever, () => state.commit(layout, notices))
  for given in notices { Log.line("{system.unquoted_line(given.summary())}") }
}

fn run_archivist(layout: Folders, unfiled: [Text]) {
  for name in unfiled { file(layout, name) }
  while queue.pop(to_file) is :ok(name) {
    // A move waits for the disk, so the desk mustn't be the one to make thousands of them.
    io.rename("{layout.screening()}/{name}", "{layout.filing()}/{name}")
    file(layout, name)
  }
}

fn file(layout: Folders, name: Str) {
  tally = archive.file_upload(layout, name)
  Log.line("{name}: {tally.archived} archived, {tally.rejected} rejected")
}
