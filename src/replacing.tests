// These tests export from the screen, to files that are already there.
import io
import system { FakeDisk }
import ./export
import ./samples { example, office_move }
import ./screen { Screen }

with Fs, Disk, FileInfo, FileControl = FakeDisk.new()

const question = "Replace schedule.txt?"
const note = "Ring the movers\n"

fn add_note() { io.save("schedule.txt", io.read_text("schedule.txt") + note) }

fn Screen.export_text(self) -> Text { export.text(@app.editor.current.value) }

test "an export asks before it replaces one that has had a note added" {
  var screen = Screen.new(example())
  expect screen.press("x\r").contains("Exported to schedule.txt.")
  expect screen.press("+x\r").contains("Exported to schedule.txt.")
  expect io.read_text("schedule.txt") == screen.export_text()

  add_note()
  expect screen.press("x\r").contains(question)
  expect not screen.press(each("n", "\x1b")).contains(question)
  expect io.read_text("schedule.txt").ends_with(note)
  expect screen.press("2").contains("schedule.txt2")

  expect screen.press("\x7f\r").contains(question)
  expect screen.press("y").contains("Exported to schedule.txt.")
  expect io.read_text("schedule.txt") == screen.export_text()
}

test "an export asks before it replaces another plan's, and again if that changes" {
  for _ in 0..2 {
    var session = Screen.new(example())
    expect session.press("x\r").contains("Exported to schedule.txt.")
  }

  first = io.read_text("schedule.txt")
  var screen = Screen.new(office_move())
  expect screen.press("x\r").contains(question)
  expect screen.press("\r").contains(question) and io.read_text("schedule.txt") == first

  add_note()
  expect screen.press("y").contains(question) and io.read_text("schedule.txt") == first + note
  expect screen.press("y").contains("Exported to schedule.txt.")
  expect io.read_text("schedule.txt") == screen.export_text()
}

test "a file that isn't an export is refused with no question" {
  io.save("notes.txt", note)
  var screen = Screen.new(example())
  text = screen.press("x\x15notes.txt\r")
  expect text.contains("isn't an earlier export") and not text.contains("Replace")
  _ = screen.press("y")
  expect io.read_text("notes.txt") == note
}
