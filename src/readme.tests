// These tests keep README.md's example true.
import system { FakeDisk }
import ./keys { select }
import ./samples { example }
import ./screen { Screen }

with Fs, Disk, FileInfo, FileControl = FakeDisk.new()

const readme: [u8] = embed "../README.md"

fn is_shown(output: Str) -> Bool { readme.contains("```\n{output.trim_end()}\n```") }

test "the screen, the printed schedule and the edit's answer are as README.md shows them" {
  var screen = Screen.new(example())
  expect is_shown(screen.render().text())
  expect is_shown(screen.exported())

  text = screen.press("b{select(8)}-")
  expect is_shown(screen.app.notice.text) and not text.contains("its deadline")
}
