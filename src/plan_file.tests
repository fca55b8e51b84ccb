import sim
import system { FakeDisk }
import tasks
import ./baseline
import ./model { Sketch }
import ./samples { january, office_move }
import ./schedule { Schedule }

with Fs, Disk, FileInfo, FileControl = FakeDisk.new()

fn opened() -> PlanFile { open("plan.json").0 }

fn saved() -> Plan? { open("plan.json").1 }

fn starting_on(day: Int) -> Plan { Plan { ..office_move(), start: january(day) } }

test "a plan and its baseline read back the same" (sketch: Sketch) {
  plan = Plan { ..sketch.plan(), baseline: baseline.capture(Schedule.new(sketch.plan())) }
  var file = opened()
  expect saved() is none
  file.save(plan)
  expect saved() == plan
}

test "a file with a bad value or an unknown field is refused" {
  (good, bad) = each(
    (`"days": 3`, `"days": 0`),
    (`"wait": 5`, `"wait": -5`),
    (`"wait": 5`, `"wiat": 5`),
    ("Paint", " "),
    ("Paint", `\u001b[2J`),
    ("2027-01-06", "2027-02-30"),
  )
  io.save("plan.json", encode(office_move()).replace(good, bad))
  expect open("plan.json") fails json.Error { .. }
}

test "of several copies that save at once, one wins and the rest are told" {
  io.save("plan.json", encode(office_move()))
  copies = [(11, opened()), (12, opened()), (13, opened())]
  simulate(only: [], () => {
    winners = tasks
      .map(copies, ((day, opened_file)) => {
        var file = copy opened_file
        file.save(starting_on(day)) catch ChangedElsewhere(_) { return none }
        some(day)
      })
      .filter_map(day => day)
    expect winners.size == 1 and saved() == starting_on(winners[0])
  })
}

test "whatever fails, the file is whole, and the next save isn't taken for a conflict" {
  var file = opened()
  file.save(starting_on(4))
  var is_saved = true
  simulate(() => file.save(starting_on(5)) catch io.Error(_) { is_saved = false })
  expect saved() == starting_on(5) or (not is_saved and saved() == starting_on(4))

  file.save(starting_on(7))
  Disk.restart(0)
  expect saved() == starting_on(7)
}
