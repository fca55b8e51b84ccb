// These tests export from the screen, to files that are already there.
import io
import system { FakeDisk }
import tasks
import ./keys { add_task, retype }
import ./plan { Plan }
import ./samples { example, january, small_plan }
import ./screen { Screen, saved_plan }

with Fs, Disk, FileInfo, FileControl = FakeDisk.new()

const question = "Replace schedule.txt?"
const note = "Ring the movers\n"

fn add_note(path: Path = "schedule.txt") { io.save(path, io.read_text(path) + note) }

test "an export asks before it replaces one that has had a note added" {
  var screen = Screen.new(example())
  expect screen.press("x\r").contains("Exported to schedule.txt.")
  expect screen.press("+x\r").contains("Exported to schedule.txt.")
  expect io.read_text("schedule.txt") == screen.exported()

  add_note()
  expect screen.press("x\r").contains(question)
  expect not screen.press(each("n", "\x1b")).contains(question)
  expect io.read_text("schedule.txt").ends_with(note)
  expect screen.press("2").contains("schedule.txt2")

  expect screen.press("\x7f\r").contains(question)
  expect screen.press("y").contains("Exported to schedule.txt.")
  expect io.read_text("schedule.txt") == screen.exported()
}

test "an export asks before it replaces another plan's, and again if that changes" {
  for _ in 0..2 {
    var session = Screen.new(example())
    expect session.press("x\r").contains("Exported to schedule.txt.")
  }

  first = io.read_text("schedule.txt")
  var screen = Screen.new(small_plan())
  expect screen.press("x\r").contains(question)
  expect screen.press("\r").contains(question) and io.read_text("schedule.txt") == first

  add_note()
  expect screen.press("y").contains(question) and io.read_text("schedule.txt") == first + note
  expect screen.press("y").contains("Exported to schedule.txt.")
  expect io.read_text("schedule.txt") == screen.exported()
}

test "the question names the file, and says if that has changed since it was asked" {
  asked = "Replace week1.txt? What it holds now will be lost."
  var screen = Screen.new(example(), each((80, 24), (60, 12)))
  _ = screen.press("x" + retype("week1.txt"))
  add_note("week1.txt")
  _ = screen.press("x")
  expect screen.line_at_cursor().contains("week1.txt")
  first = screen.press("\r")
  expect first.contains(asked) and not first.contains("changed")

  add_note("week1.txt")
  second = screen.press("y")
  expect second.contains(asked) and second.contains("It has changed since you were asked.")
  expect screen.press("y").contains("Exported to week1.txt.")
}

test "a file that isn't an export is refused with no question" {
  io.save("notes.txt", note)
  var screen = Screen.new(example())
  text = screen.press("x\x15notes.txt\r")
  expect text.contains("isn't an earlier export") and not text.contains("Replace")
  _ = screen.press("y")
  expect io.read_text("notes.txt") == note
}

type File = first | second

// What others may do to the file, before an export or while its question shows.
type Meddling = add_note | delete | write_other_work | copy_from(File) | write_same_text
type Reply = y | n | escape | enter | other_key
type Preparation = lengthen | shorten | restart

data Attempt {
  preparation: Preparation?,
  file: File,
  meddling: Meddling?,
  replies: [(Meddling?, Reply); 3],
}

fn held_in(file: File) -> Text? { Fs.files.get(file.name).map(bytes => bytes.utf8_lossy()) }

fn meddle(meddling: Meddling?, file: File, fresh: Str) {
  contents: Text? = match meddling else return {
    :add_note => (held_in(file) else fresh) + note
    :delete => none
    :write_other_work => note
    :copy_from(source) => held_in(source)
    :write_same_text => fresh
  }

  path: Path = "./{file.name}"
  if contents is some(text) { io.save(path, text) } else { io.remove(path) }
}

table keys_of(reply: Reply) -> Str {
  :y         => "y"
  :n         => "n"
  :escape    => "\x1b"
  :enter     => "\r"
  :other_key => "Y xd"
}

// Goes through one export, with `own` as what the session last exported to that file. Returns
// whether it was written.
fn Screen.attempt(edit self, attempt: Attempt, own: Text?) -> Bool {
  (file, fresh) = (attempt.file, @exported())
  meddle(attempt.meddling, file, fresh)
  var held = held_in(file), agreed: Text? = none
  var text = @press("x\x15{file.name}\r"), replies = 0
  loop {
    if held is none or held == fresh or held == own or held == agreed {
      expect held_in(file) == fresh and @app.mode is :tasks
      return true
    }

    expect held_in(file) == held
    if held is some(found) and found.starts_with(note) {
      expect text.contains("isn't an earlier export") and not text.contains("Replace")
      _ = @press("\x1b")
      return false
    }

    agreed = held
    loop {
      expect text.contains("Replace {file.name}?")
      (meddling, reply) = attempt.replies.get(replies) else (none, Reply.n)
      replies += 1
      meddle(meddling, file, fresh)
      held = held_in(file)
      text = @press(keys_of(reply))
      if reply == :y { break }

      expect held_in(file) == held
      if reply is :n | :escape {
        expect @app.mode is :asking(prompt) and prompt.typed == file.name
        _ = @press("\x1b")
        return false
      }
    }
  }
}

test "an export replaces just its own last one, the same text, or what I said yes to" (
  attempts: [Attempt; 5],
) {
  var screen = Screen.new(small_plan()), own = Map<File, Text>()
  for attempt in attempts {
    match attempt.preparation {
      some(:lengthen) => screen.app.lengthen(1)
      some(:shorten) => screen.app.lengthen(-1)
      some(:restart) => (screen, own) = (Screen.new(small_plan()), Map())
      none => {}
    }

    if screen.attempt(attempt, own.get(attempt.file)) { own[attempt.file] = screen.exported() }
  }
}

test "of several sessions that export to one name at once, one writes and the rest ask" {
  simulate(only: [], () => {
    io.remove("schedule.txt")
    written = tasks
      .map([1, 2, 3], days => {
        var plan = small_plan()
        plan.tasks[0].days = days
        var screen = Screen.new(plan)
        if screen.press("x\r").contains(question) { none } else { some(screen.exported()) }
      })
      .filter_map(text => text)
    expect written == [io.read_text("schedule.txt")]
  })
}

test "an export replaces an earlier one, but no other file" {
  var screen = Screen.new(small_plan())
  expect screen.press("x\r").contains("Exported to schedule.txt.")
  _ = screen.press("+x\r")
  expect io.read_text("schedule.txt").contains("Finish    Wed 2027-01-20")

  expect screen.press("x\x15plan.json\r").contains("isn't an earlier export")
  expect screen.press("\x15../up.txt\r").contains("no slash")
  expect saved_plan() == screen.app.editor.plan()
}

test "an export can't take the name of a plan that hasn't been saved yet" {
  var screen = Screen.new(Plan { start: january(4) })
  expect screen.press("x\x15plan.json\r").contains("isn't an earlier export")
  _ = screen.press("\x1b")
  _ = screen.press(add_task("Paint", days: "3"))
  expect saved_plan() == screen.app.editor.plan()
}
