// Saves the desk together with the notices that it gave, so that a crash can neither lose a notice
// nor repeat one.
import bytes { Bytes }
import error
import io
import json
import ./desk { Desk }
import ./folders { Folders }
import ./notice { Notice }
import ./roster { Roster }
import ./saved_file

pub type State { pub desk: Desk, notices_given: Int }

State is Bytes { is_saved = true }

fn state_path(layout: Folders) -> Path { "{layout.work()}/state" }

// A notice is staged in the outbox itself, under a hidden name, since a move between two folders
// can leave both names after a power cut.
fn staged_path(layout: Folders, number: Int) -> Path { "{layout.outbox()}/.{number}.staged" }

fn staged_number(name: Str) -> Int? { name.strip_prefix(".")?.strip_suffix(".staged")?.to_int() }

// Reads the saved state, and finishes or undoes a commit that was interrupted.
pub fn recover(layout: Folders, roster: Roster, now: Moment) -> State {
  state = saved_file.load<State>(state_path(layout))
    else State { desk: Desk.new(), notices_given: 0 }

  for number in io.list_names(layout.outbox()).filter_map(name => staged_number(name)).sorted() {
    path = staged_path(layout, number)
    if number <= state.notices_given and state.may_still_publish(path, roster, now) {
      publish(layout, number)
    } else {
      io.remove(path)
    }
  }

  state
}

// A request that went out late could arrive in daylight, or on top of another night's allowance.
fn State.may_still_publish(self, path: Path, roster: Roster, now: Moment) -> Bool {
  staged = json.decode<Notice>(io.read(path)) catch json.Error(_) {
    fail error.other("a staged notice in the outbox is damaged")
  }

  if staged is :request(request) { @desk.may_still_send(request, roster, now) } else { true }
}

// Stages the notices, saves the state that counts them, and only then gives them their names.
// After a failure, the state has to be recovered before it's used again.
pub fn State.commit(edit self, layout: Folders, notices: [Notice]) {
  claim before publish(_, _) { saved_file.save returned _ }

  first = @notices_given + 1
  for given in notices {
    @notices_given += 1
    io.save(staged_path(layout, @notices_given), "{json.encode(given)}\n")
  }

  @save(layout)
  for number in first..=@notices_given { publish(layout, number) }
}

fn State.save(self, layout: Folders) { saved_file.save(state_path(layout), self) }

fn publish(layout: Folders, number: Int) {
  io.rename_new(staged_path(layout, number), "{layout.outbox()}/{number.zero_pad(9)}.json")
}
