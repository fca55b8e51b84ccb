import io
import system { FakeDisk }
import tasks
import ./samples { office_move }

with Fs, Disk, FileInfo, FileControl = FakeDisk.new()

// What else may happen in the working folder. A file is chosen from all that are there.
type Meddling = overwrite(file: u8) | delete(file: u8) | lock_out | let_in
type Steps = [Meddling?; 8]

const their_contents = "someone else's"

fn chosen_file(choice: u8) -> Text {
  names = io.list_names(".")
  names[choice % names.size]
}

test "whatever others do, each edit is on the disk, and none of their files is replaced" (
  steps: Steps,
) {
  io.save("plan.json", plan_file.encode(office_move()))
  var app = App.new(plan_file.open("plan.json").0, office_move()), theirs = Set<Text>()
  for step in steps {
    match step {
      some(:overwrite(choice)) => {
        name = chosen_file(choice)
        Fs.files[name] = copy their_contents.bytes
        theirs.add(name)
      }
      some(:delete(choice)) => {
        name = chosen_file(choice)
        _ = Fs.files.swap_remove(name)
        _ = theirs.swap_remove(name)
      }
      some(:lock_out) => Fs.denied = ["plan.json"]
      some(:let_in) => Fs.denied = []
      none => {}
    }

    expect tasks.sleep(1s) is :woke
    app.lengthen(1)
    app.save()
    expect Fs.files.any((_, contents) => contents == plan_file.encode(app.editor.plan()).bytes)
    expect theirs.all(name => Fs.files.get(name) == their_contents.bytes)
  }
}
