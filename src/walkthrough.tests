// **Rule 16.** Follows README.md from top to bottom as a newcomer would, with the real program on a
// simulated machine. It has no keys of its own, so it can only do what README.md says.
//
// A block of commands is run, and any other block has to be showing. In a numbered step:
// - what's in backticks is typed, or run if it's a command
// - a key that's named is pressed, once or as in "Up six times"
// - what's in double quotes has to be showing by then
import tasks
import extra/tui
import server/scenarios { HostProcess, read_file, start_command, write_file }
import ./keys { clear, down, escape, up }
import ./main as program
import ./samples { example_json }

const readme: [u8] = embed "../README.md"

const counts: List<Text> = [
  "two", "three", "four", "five", "six", "seven", "eight", "nine", "ten", "eleven", "twelve",
]

table key_named(word: Str) -> Str? {
  "Up"     => up
  "Down"   => down
  "Tab"    => "\t"
  "Enter"  => "\r"
  "Esc"    => escape
  "Ctrl-U" => clear
  else     => none
}

fn is_command(text: Str) -> Bool { text.cut(' ').0 is "stet" | "cp" | "tmp/main" }

fn is_step(line: Str) -> Bool { line.cut('.').0.to_u64() is not none }

// This is long enough for the program to draw and save, and to tell Esc from the start of a key.
fn pause() { expect tasks.sleep(1s) is :woke }

type Reader {
  // The program as it was last started, which may have ended since.
  process: HostProcess? = none,
  last_key: Text = "",
}

fn Reader.open_program(self) -> HostProcess? {
  process = try @process
  if process.exit_code() is none { process } else { none }
}

fn Reader.run(edit self, command: Str) {
  if @open_program() is not none { panic("the program is still open at `{command}`") }
  match command.cut(' ') {
    ("stet", some("build")) => {}
    ("cp", some(paths)) => {
      (from, some(to)) = paths.cut(' ') else panic("cp takes two paths")
      write_file(to, read_file(from) else panic("{from} is missing"))
    }
    ("tmp/main", some(arguments)) => @process = start_command(arguments, has_terminal: true)
    else => panic("can't run `{command}`")
  }

  pause()
}

fn Reader.press(edit self, key: Str) {
  process = @open_program() else panic("the program isn't open to take a key")
  process.type_text(key)
  @last_key = key
  pause()
}

// Returns the screen, or what the program printed if it has ended.
fn Reader.showing(self) -> Text {
  process = @process else panic("the program hasn't been started")
  if process.exit_code() is some(code) {
    expect code == 0
    return process.stdout().replace("\r\n", "\n")
  }

  var pane = tui.Pane.new(80, 24, 0)
  _ = pane.push(process.terminal_output().bytes)
  pane.frame(0).text()
}

fn Reader.read_words(edit self, prose: Str) {
  words = prose.replace(",", " ").replace(".", " ").words().list()
  for at, word in words {
    if key_named(word) is some(key) { @press(key) }
    if word == "times" {
      count = (counts.find(words[at - 1]) else panic("can't count {words[at - 1]}")) + 2
      for _ in 1..count { @press(@last_key) }
    }
  }
}

fn Reader.take_step(edit self, step: Str) {
  alternate(step, "\"", (text, is_quoted) => {
    if is_quoted {
      expect @showing().contains(text)
      return
    }

    alternate(text, "`", (part, is_code) => {
      if not is_code {
        @read_words(part)
      } else if is_command(part) {
        @run(part)
      } else {
        @press(part)
      }
    })
  })
}

fn Reader.read_block(edit self, block: Str) {
  if is_command(block) {
    for command in block.lines() { @run(command) }
  } else {
    expect @showing().contains(block)
  }
}

// Visits each piece of the text in turn, and says whether it's between a pair of these marks.
fn alternate(text: Str, mark: Str, visit: fn(Str, Bool)) {
  for at, piece in text.split_text(mark).list() { visit(piece, at % 2 == 1) }
}

test "each of README.md's steps, taken in order and as written, gives what it promises"
    with scenarios {
  files = [("examples/office-move.json", example_json)]
  scenarios.run(program.main, autostart: false, files: files, () => {
    var reader = Reader {}
    alternate(readme.utf8() else panic("it's text"), "```", (text, is_block) => {
      if is_block { return reader.read_block(text.trim()) }
      for line in text.lines() {
        if is_step(line) { reader.take_step(line) }
      }
    })

    expect reader.open_program() is none
  })
}
