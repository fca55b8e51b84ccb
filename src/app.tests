// These tests are of saving each edit, of spare files, and of the modes of both.
import file_details
import io
import system { FakeDisk }
import tasks
import ./samples { example, small_plan }
import ./screen { Screen, mode_of, saved_plan }

with Fs, Disk, FileInfo, FileControl = FakeDisk.new()

// What else may happen in the working folder. A file is chosen from all that are there.
type Meddling = overwrite(file: u8) | delete(file: u8) | lock_out | let_in
type Steps = [Meddling?; 8]

const their_contents = "someone else's"

fn chosen_file(choice: u8) -> Text {
  names = io.list_names(".")
  names[choice % names.size]
}

test "whatever others do, each edit is on the disk, and none of their files is replaced" (
  steps: Steps,
) {
  io.save("plan.json", plan_file.encode(small_plan()))
  var app = App.new(plan_file.open("plan.json").0, small_plan()), theirs = Set<Text>()
  for step in steps {
    match step {
      some(:overwrite(choice)) => {
        name = chosen_file(choice)
        Fs.files[name] = copy their_contents.bytes
        theirs.add(name)
      }
      some(:delete(choice)) => {
        name = chosen_file(choice)
        _ = Fs.files.swap_remove(name)
        _ = theirs.swap_remove(name)
      }
      some(:lock_out) => Fs.denied = ["plan.json"]
      some(:let_in) => Fs.denied = []
      none => {}
    }

    expect tasks.sleep(1s) is :woke
    app.lengthen(1)
    app.save()
    expect Fs.files.any((_, contents) => contents == plan_file.encode(app.editor.plan()).bytes)
    expect theirs.all(name => Fs.files.get(name) == their_contents.bytes)
  }
}

// This looks at the hidden files of a save that's in progress too.
fn is_plan_private() -> Bool {
  io.list_names(".")
    .all(name => mode_of(name) == 0o600 or not io.read("./{name}").contains("Paint"))
}

// Two edits make fewer changes to the disk than this.
const most_changes = 40

test "a private plan is never in a file that others can read, even for a moment" {
  io.save_private("plan.json", plan_file.encode(small_plan()))
  var app = App.new(plan_file.open("plan.json").0, small_plan())
  Fs.default_umask = 0
  if each(true, false) { io.save("plan.json", their_contents) }

  moment = each(0..=most_changes)
  Fs.snapshot_at = moment
  for _ in 0..2 {
    app.lengthen(1)
    app.save()
  }

  expect moment < most_changes or not Fs.has_snapshot()
  with Fs, Disk, FileInfo, FileControl = Fs.at_snapshot() { expect is_plan_private() }
}

test "a spare file that has been opened to others is private again at its next save" {
  var app = App.new(plan_file.open("plan.json").0, small_plan())
  io.save("plan.json", their_contents)
  app.save()
  spare = app.save_error?.kept_in else panic("it wasn't kept")
  file_details.chmod("./{spare}", 0o644)
  app.save()
  expect is_plan_private()
}

test "each edit is saved, and one that's refused isn't" {
  var screen = Screen.new(small_plan())
  expect screen.press("u").contains("nothing to undo")
  expect screen.press("-").contains("at least 1 working day") and saved_plan() is none
  _ = screen.press("+")
  expect saved_plan() == screen.app.editor.plan()
  _ = screen.press("u")
  expect saved_plan() == small_plan()
}

test "a save that fails is shown until one succeeds" {
  var screen = Screen.new(small_plan())
  io.save("plan.json", "someone else's")
  expect screen.press("+").contains("Not saved: another program has changed the file")
  io.remove("plan.json")
  expect not screen.press("+").contains("Not saved")
}

test "while saves fail, one spare file keeps up with the edits, and the screen names it" {
  var screen = Screen.new(small_plan())
  io.save("plan.json", "someone else's")
  _ = screen.press("+")
  expect tasks.sleep(1s) is :woke
  text = screen.press("+")
  ["plan.json", spare] = io.list_names(".") else panic("there should be just one spare")
  expect text.contains("Kept in {spare}.")
  expect plan_file.open("./{spare}").1 == screen.app.editor.plan()

  // The spare is now out of date, so it mustn't be offered.
  Fs.free_bytes = 0
  expect not screen.press("+").contains("Kept in")
}

test "a spare file is private, and the plan and a later export have their usual modes" {
  plan_mode = each(0o600, 0o644)
  io.save("plan.json", plan_file.encode(example()))
  file_details.chmod("plan.json", plan_mode)
  var screen = Screen.new(example())
  io.save("plan.json", plan_file.encode(example()) + " ")
  for days in [3, 4] {
    _ = screen.press("+")
    ["plan.json", spare] = io.list_names(".") else panic("there should be just one spare")
    expect mode_of(spare) == 0o600
    expect plan_file.open("./{spare}").1.map(plan => plan.tasks[0].days) == days
  }

  _ = screen.press("x\r")
  expect mode_of("plan.json") == plan_mode and mode_of("schedule.txt") == 0o644
}

test "a new plan has the usual mode, and a save keeps any other" {
  var screen = Screen.new(small_plan())
  _ = screen.press("+")
  expect mode_of("plan.json") == 0o644

  mode = each(0o600, 0o664)
  file_details.chmod("plan.json", mode)
  _ = screen.press("+")
  expect mode_of("plan.json") == mode and saved_plan() == screen.app.editor.plan()
}
