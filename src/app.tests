import file_details
import io
import system { FakeDisk }
import tasks
import ./samples { small_plan }
import ./screen { mode_of }

with Fs, Disk, FileInfo, FileControl = FakeDisk.new()

// What else may happen in the working folder. A file is chosen from all that are there.
type Meddling = overwrite(file: u8) | delete(file: u8) | lock_out | let_in
type Steps = [Meddling?; 8]

const their_contents = "someone else's"

fn chosen_file(choice: u8) -> Text {
  names = io.list_names(".")
  names[choice % names.size]
}

test "whatever others do, each edit is on the disk, and none of their files is replaced" (
  steps: Steps,
) {
  io.save("plan.json", plan_file.encode(small_plan()))
  var app = App.new(plan_file.open("plan.json").0, small_plan()), theirs = Set<Text>()
  for step in steps {
    match step {
      some(:overwrite(choice)) => {
        name = chosen_file(choice)
        Fs.files[name] = copy their_contents.bytes
        theirs.add(name)
      }
      some(:delete(choice)) => {
        name = chosen_file(choice)
        _ = Fs.files.swap_remove(name)
        _ = theirs.swap_remove(name)
      }
      some(:lock_out) => Fs.denied = ["plan.json"]
      some(:let_in) => Fs.denied = []
      none => {}
    }

    expect tasks.sleep(1s) is :woke
    app.lengthen(1)
    app.save()
    expect Fs.files.any((_, contents) => contents == plan_file.encode(app.editor.plan()).bytes)
    expect theirs.all(name => Fs.files.get(name) == their_contents.bytes)
  }
}

// This looks at the hidden files of a save that's in progress too.
fn is_plan_private() -> Bool {
  io.list_names(".")
    .all(name => mode_of(name) == 0o600 or not io.read("./{name}").contains("Paint"))
}

// Two edits make fewer changes to the disk than this.
const most_changes = 40

test "a private plan is never in a file that others can read, even for a moment" {
  io.save_private("plan.json", plan_file.encode(small_plan()))
  var app = App.new(plan_file.open("plan.json").0, small_plan())
  Fs.default_umask = 0
  if each(true, false) { io.save("plan.json", their_contents) }

  moment = each(0..=most_changes)
  Fs.snapshot_at = moment
  for _ in 0..2 {
    app.lengthen(1)
    app.save()
  }

  expect moment < most_changes or not Fs.has_snapshot()
  with Fs, Disk, FileInfo, FileControl = Fs.at_snapshot() { expect is_plan_private() }
}

test "a spare file that has been opened to others is private again at its next save" {
  var app = App.new(plan_file.open("plan.json").0, small_plan())
  io.save("plan.json", their_contents)
  app.save()
  spare = app.save_error?.kept_in else panic("it wasn't kept")
  file_details.chmod("./{spare}", 0o644)
  app.save()
  expect is_plan_private()
}
