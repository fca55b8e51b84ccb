// These tests run copies of the real program on a simulated machine.
import json
import tasks
import extra/tui
import server/scenarios { HostProcess, becomes_true, read_file, start_command }
import ./keys { add_task }
import ./main as program
import ./plan { Plan }
import ./plan_file
import ./samples { small_plan }
import ./view

fn with_plan(scene: fn()) {
  contents = plan_file.encode(small_plan())
  scenarios.run(program.main, autostart: false, files: [("plan.json", contents)], scene)
}

// Types the keys, and returns whether the screen comes to show the text.
fn shows_after(process: HostProcess, keys: Str, expected: Str) -> Bool {
  process.type_text(keys)
  becomes_true(5s, () => {
    var pane = tui.Pane.new(80, 24, 0)
    _ = pane.push(process.terminal_output().bytes)
    pane.frame(0).text().contains(expected)
  })
}

fn first_length(name: Str) -> Int {
  json.decode<Plan>(read_file(name) else panic("{name} is missing")).tasks[0].days
}

fn rescue_name(process: HostProcess) -> Text {
  output = process.terminal_output()
  rest = output.cut_text("Your version is in ").1 else panic("it wasn't kept")
  rest.trim().trim_suffix(".")
}

test "two people who edit one plan both keep their work" with scenarios {
  with_plan(() => {
    first = start_command("plan.json", has_terminal: true)
    second = start_command("plan.json", has_terminal: true)
    expect shows_after(first, "", "Paint") and shows_after(second, "", "Paint")
    expect shows_after(first, "+", "takes 2 days")
    expect shows_after(second, "b++", "Not saved")

    second.type_text("q")
    expect second.wait_for_exit(5s) == 1
    expect first_length("plan.json") == 2
    expect first_length(rescue_name(second)) == 3
  })
}

test "a crash, a power cut or a failing disk leaves the old plan or the new" with scenarios {
  with_plan(() => {
    process = start_command("plan.json", has_terminal: true)
    expect shows_after(process, "", "Paint")
    exit_code = simulate(() => {
      process.type_text("+q")
      process.wait_for_exit(10m)
    })

    scenarios.power_loss()
    length = first_length("plan.json")
    expect length == 2 or (length == 1 and exit_code != 0)
  })
}

// The save comes a moment after the edit, so each of these ends the program before it.
type WayOut = quit | ctrl_c | terminated | hung_up

fn edit_and_leave(process: HostProcess, way: WayOut) {
  process.type_text("+")
  expect tasks.sleep(view.save_delay / 5) is :woke
  expect first_length("plan.json") != 2
  match way {
    :quit => process.type_text("q")
    :ctrl_c => process.type_text("\x03")
    :terminated => process.signal(:term)
    :hung_up => process.signal(:hup)
  }

  expect process.wait_for_exit(10s) is not none
}

test "an edit is saved, however the program ends just after it" with scenarios {
  way = each(WayOut.all)
  with_plan(() => {
    process = start_command("plan.json", has_terminal: true)
    expect shows_after(process, "", "Paint")
    edit_and_leave(process, way)
    expect first_length("plan.json") == 2
  })
}

test "if the file has changed, both plans are kept, however the program ends" with scenarios {
  way = each(WayOut.all)
  with_plan(() => {
    process = start_command("plan.json", has_terminal: true)
    expect shows_after(process, "", "Paint")
    var theirs = small_plan()
    theirs.tasks[0].days = 9
    scenarios.write_file("plan.json", plan_file.encode(theirs))

    edit_and_leave(process, way)
    expect first_length("plan.json") == 9 and first_length(rescue_name(process)) == 2
  })
}

test "edits that can't go in the plan's file outlive a power cut" with scenarios {
  with_plan(() => {
    process = start_command("plan.json", has_terminal: true)
    expect shows_after(process, "", "Paint")
    scenarios.write_file("plan.json", "someone else's")
    expect shows_after(process, "+", "Not saved")
    expect shows_after(process, add_task("Water the plants", days: "1"), "Added task 5")
    expect tasks.sleep(1s) is :woke

    scenarios.power_loss()
    expect read_file("plan.json") == "someone else's"
    expect scenarios.count_files_containing("Water the plants") == 1
  })
}
