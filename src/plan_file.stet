// Reads and saves a plan as JSON, without overwriting what someone else has saved meanwhile.
import io
import json
import sha256
import ./plan { Plan }

// The screen is frozen while a save waits for another copy of the program.
const time_to_wait = 2s

pub type PlanFile {
  pub readonly path: Path,
  // Digests of the contents that may be replaced: the last that were read or saved, and those of
  // any saves that the disk has failed since, as a save can fail after the file has changed.
  own_digests: List<[u8; 32]> = [],
}

pub data ChangedElsewhere {}

ChangedElsewhere is Shown {
  fn text(self) -> LogLine { "another program has changed the file" }
}

// The plan is none if there's no such file yet. An unknown field is refused, because the next save
// would drop it.
pub fn open(path: Path) -> (PlanFile, Plan?) {
  contents = io.read(path) catch io.Error { reason: :missing, .. } {
    return (PlanFile { path }, none)
  }

  (PlanFile { path, own_digests: [sha256.sha256(contents)] }, json.decode_strict<Plan>(contents))
}

pub fn encode(plan: Plan) -> Text { json.pretty(json.encode(plan)) + "\n" }

pub fn PlanFile.save(edit self, plan: Plan) {
  // `update` replaces the whole file or none of it, and takes turns with other copies.
  claim never uses files except [io.update]
  claim if succeeds { io.update returned _ }

  contents = encode(plan)
  digest = sha256.sha256(contents)
  earlier_count = @own_digests.size
  @own_digests.push_unique(digest)
  io.update(@path, wait: time_to_wait, f: found => {
    if found is some(bytes) and not @own_digests.has(sha256.sha256(bytes)) {
      fail ChangedElsewhere {}
    }

    copy contents.bytes
  }) catch ChangedElsewhere(refusal) {
    // Nothing was written, so if the file ever has these contents, they're someone else's.
    @own_digests.truncate(earlier_count)
    fail refusal
  }

  @own_digests = [digest]
}
