// These tests run the real main on a fake terminal. Time is simulated, so waiting takes no time.
import sockets { FakeSignals }
import system { FakeDisk, FakeEnv, FakeLog, FakeStdin, FakeStdout }
import unix { FakeTerminal }
import ./keys { add_task, edit_task, select }
import ./samples { small_plan }
import ./screen { saved_plan }

with Env = FakeEnv { vars: Map(), arguments: ["plan.json"] },
  Fs, Disk, FileInfo, FileControl = FakeDisk.new(),
  Log = FakeLog.new(),
  Signals = FakeSignals.new(),
  Stdin = FakeStdin { input: [], stays_open: true },
  Stdout, Console = FakeStdout.new(),
  Terminal = FakeTerminal.new()

test "q quits, and the terminal is put back" {
  // If the q were lost, the program would rightly keep running.
  run_as_written()
  io.save("plan.json", plan_file.encode(small_plan()))
  Stdin.after(1s, "+")
  Stdin.after(2s, "q")
  expect main() == 0 and Terminal.mode is :normal
  expect Stdout.out.contains("Sign lease")
  expect saved_plan().map(plan => plan.tasks[0].days) == 2
}

test "Ctrl-C isn't a success" {
  run_as_written()
  Stdin.after(1s, "\x03")
  expect main() == 130
}

test "the terminal is put back after SIGTERM" {
  run_as_written()  // If the signal were lost, the program would rightly keep running.
  Signals.after(1s, :term)
  _ = main()
  expect Terminal.mode is :normal and Signals.exit_signal == :term
}

test "it says so if there's no terminal" {
  Terminal.attached = false
  expect main() == 1 and Log.lines.any(line => line.contains("can't use the terminal"))
}

test "a file that isn't a workable plan is left alone" {
  run_as_written()
  (contents, reason) = each(
    ("shopping list", "can't read the plan"),
    (
      `{"start":"2027-01-04","tasks":[{"id":1,"name":"A","days":1,"after":[{"task":1}]}]}`,
      "can't schedule the plan. A task can't follow itself",
    ),
    (
      `{"start":"2027-01-04","status_date":"2027-01-05","tasks":[{"id":7,"name":"A","days":1,`
        + `"progress":{"under_way":{"started":"2027-01-06","days_left":1}}}]}`,
      "can't schedule the plan. Task 7's recorded date, Wed 2027-01-06, can't be after the status",
    ),
  )
  io.save("plan.json", contents)
  expect main() == 1 and Log.lines.any(line => line.contains(reason))
  expect io.read_text("plan.json") == contents
}

fn json_with_entries(baseline: Str) -> Text {
  `{"start":"2027-03-01","tasks":[{"id":1,"name":"A","days":2}],"baseline":[` + baseline + `]}`
}

test "a baseline in which a task finishes before it starts is refused, and left alone" {
  run_as_written()
  bad = `{"task":1,"start":"2027-03-10","finish":"2027-03-02"}`
  good = `{"task":1,"start":"2027-03-01","finish":"2027-03-02"}`
  contents = json_with_entries(each("{bad}", bad.replace(":1,", ":9,"), "{bad},{good}"))
  io.save("plan.json", contents)
  if each(true, false) { Env.arguments = ["plan.json", "--print"] }
  Stdin.after(1s, "q")
  expect main() == 1
  expect Log.lines.any(line => line.contains(`"baseline[0]": can't finish before it starts`))
  expect io.read_text("plan.json") == contents
}

test "a baseline may start and finish on one day, even a Saturday" {
  run_as_written()
  io.save("plan.json", json_with_entries(`{"task":1,"start":"2027-03-06","finish":"2027-03-06"}`))
  Env.arguments = ["plan.json", "--print"]
  expect main() == 0 and Stdout.out.contains(" -4\n")
}

test "if a task is twice in the baseline, the last entry counts for the finish and for the row" {
  run_as_written()
  first = `{"task":1,"start":"2027-03-08","finish":"2027-03-19"}`
  last = `{"task":1,"start":"2027-03-01","finish":"2027-03-01"}`
  io.save("plan.json", json_with_entries("{first},{last}"))
  Env.arguments = ["plan.json", "--print"]
  expect main() == 0 and Stdout.out.contains("Tue 2027-03-02 (1 day after baseline)")
  expect Stdout.out.contains(" +1\n")
}

test "--print gives a plan with no tasks its headings, and no finish" {
  run_as_written()
  io.save("plan.json", `{"start":"2027-03-01"}`)
  Env.arguments = ["plan.json", "--print"]
  expect main() == 0 and Stdout.out.contains("#  Task  Days  After  Start  End  Start by")
  expect not Stdout.out.contains("Finish") and Stdout.out.ends_with("\nThere are no tasks.\n")
}

test "--print needs a plan, but no terminal" {
  run_as_written()
  Terminal.attached = false
  Env.arguments = ["plan.json", "--print"]
  expect main() == 1 and Log.lines.any(line => line.contains("there's no such plan"))

  io.save("plan.json", plan_file.encode(small_plan()))
  expect main() == 0 and Stdout.out.starts_with("PROJECT DATES AND SLACK\n")
}

test "after a quit, --print shows the progress" {
  run_as_written()
  io.save("plan.json", plan_file.encode(samples.example()))
  Stdin.after(1s, "bT\x152027-03-24\rq")
  expect main() == 0

  Env.arguments = ["plan.json", "--print"]
  expect main() == 0 and Stdout.out.contains("\nAs of Wed 2027-03-24\n")
  expect Stdout.out.contains(
    "> 6 Build partitions: under way, with 5 days left from Thu 2027-03-25"
  )
}

test "after a quit, --print shows a held task's dates" {
  run_as_written()
  io.save("plan.json", plan_file.encode(samples.example()))
  Stdin.after(1s, "b" + select(13) + edit_task(not_before: "2027-04-22") + "urq")
  expect main() == 0

  Env.arguments = ["plan.json", "--print"]
  expect main() == 0 and Stdout.out.contains("\n13 Move: not before Thu 2027-04-22\n")
  expect Stdout.out.contains("Finish    Mon 2027-04-26 (5 days after baseline)")
  expect Stdout.out.contains("9 10 12   2027-04-22  2027-04-23  2027-04-22  2027-04-23")
}

test "a plan that can't be saved anywhere is printed at the end" {
  run_as_written()
  Fs.free_bytes = 0
  Stdin.after(1s, add_task("Paint", days: "3"))
  Stdin.after(2s, "q")
  expect main() == 1
  expect Stdout.out.contains("Not saved") and Stdout.out.contains(`"name": "Paint"`)
}
