// Reads and saves a plan as JSON, without overwriting what someone else has saved meanwhile.
import io
import json
import sha256
import ./plan { Plan, SavedDates }

// The screen is frozen while a save waits for another copy of the program.
const time_to_wait = 2s

pub type PlanFile {
  pub readonly path: Path,
  // Digests of the contents that may be replaced: the last that were read or saved, and those of
  // any saves since then that failed, but may have changed the file first.
  own_digests: List<[u8; 32]> = [],
  // Each save gives it mode 600. Otherwise it keeps its mode, or gets the usual one if it's new.
  is_private: Bool = false,
}

pub data ChangedElsewhere {}

ChangedElsewhere is Shown {
  fn text(self) -> LogLine { "another program has changed the file" }
}

// The plan is none if there's no such file yet. An unknown field is refused, because the next save
// would drop it.
pub fn open(path: Path) -> (PlanFile, Plan?) {
  // **No impossible baseline is believed.**
  claim if succeeds {
    if result.1 is some(opened) and opened.baseline is some(saved) {
      every dates in saved { dates.start.day_number() <= dates.finish.day_number() }
    }
  }

  contents = io.read(path) catch io.Error { reason: :missing, .. } {
    return (PlanFile { path }, none)
  }

  plan = json.decode_strict<Plan>(contents)
  if plan.baseline is some(saved) { check_baseline(saved) }
  (PlanFile { path, own_digests: [sha256.sha256(contents)] }, plan)
}

// Fails as any other bad value does. It isn't a `where`, since a saved type can't be narrowed.
fn check_baseline(saved: [SavedDates]) {
  at = saved.find_where(dates => dates.finish.day_number() < dates.start.day_number()) else return
  refusal = json.Error { path: "baseline[{at}]", reason: "can't finish before it starts" }
  fail refusal.with_logged_path("baseline[{at}]")  // Otherwise its message would hide the path.
}

// A new file in the working folder, for a plan that can't be saved in its own.
pub fn spare() -> PlanFile {
  PlanFile { path: "unsaved-{Clock.now().ms()}.json", is_private: true }
}

pub fn encode(plan: Plan) -> Text { json.pretty(json.encode(plan)) + "\n" }

pub fn PlanFile.save(edit self, plan: Plan, wait: Duration = time_to_wait) {
  // An update replaces the whole file or none of it, and takes turns with other copies.
  claim never uses files except [files.read, io.update, io.update_private]
  claim if succeeds {
    if @is_private { io.update_private returned _ } else { io.update returned _ }
  }

  contents = encode(plan)
  digest = sha256.sha256(contents)
  {
    if @is_private {
      io.update_private(@path, wait: wait, f: found => @replacement(found, contents))
    } else {
      io.update(@path, wait: wait, f: found => @replacement(found, contents))
    }
  } catch io.Error(e) {
    if @may_hold(contents) { @own_digests.push_unique(digest) }
    fail e
  }

  @own_digests = [digest]
}

// Returns the bytes to save, unless what was found in the file is someone else's.
fn PlanFile.replacement(self, found: [u8]?, contents: Str) -> List<u8> {
  if found is some(bytes) and bytes != contents.bytes and not @is_own(bytes) {
    fail ChangedElsewhere {}
  }

  copy contents.bytes
}

fn PlanFile.is_own(self, contents: [u8]) -> Bool { @own_digests.has(sha256.sha256(contents)) }

// A file that can't be read may hold anything.
fn PlanFile.may_hold(self, contents: Str) -> Bool {
  found = io.read(@path) catch e { return e.reason is not :missing }
  found == contents.bytes
}
