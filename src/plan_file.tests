import clock { FakeRandom }
import sim
import system { FakeDisk }
import tasks
import ./baseline
import ./model { Few, Offset, Sketch, sketch_date }
import ./samples { january, small_plan }
import ./schedule { Schedule }

with Fs, Disk, FileInfo, FileControl = FakeDisk.new()

fn opened() -> PlanFile { open("plan.json").0 }

fn saved() -> Plan? { open("plan.json").1 }

fn starting_on(day: Int) -> Plan { Plan { ..small_plan(), start: january(day) } }

test "a plan, its progress and its baseline read back the same" (sketch: Sketch) {
  plan = Plan { ..sketch.tracked_plan(), baseline: baseline.capture(Schedule.new(sketch.plan())) }
  var file = opened()
  expect saved() is none
  file.save(plan)
  expect saved() == plan
}

test "a file with a bad value or an unknown field is refused" {
  (good, bad) = each(
    (`"days": 3`, `"days": 0`),
    (`"wait": 5`, `"wait": -5`),
    (`"wait": 5`, `"wiat": 5`),
    ("Paint", " "),
    ("Paint", `\u001b[2J`),
    ("2027-01-06", "2027-02-30"),
  )
  io.save("plan.json", encode(small_plan()).replace(good, bad))
  expect open("plan.json") fails json.Error { .. }
}

test "a baseline opens just if each entry is possible, or else the first that isn't is named" (
  drawn: [(Few, Offset, Offset)?; 4],
) {
  // Some tasks are there twice, and some aren't in the plan.
  entries = drawn.filter_map(entry => entry)
  written = entries.map(((task, start, finish)) => {
    "\{\"task\":{task + 1},\"start\":\"{sketch_date(start)}\",\"finish\":\"{sketch_date(finish)}\"}"
  })

  empty = encode(Plan { ..small_plan(), baseline: some([]) })
  io.save("plan.json", empty.replace(`"baseline": [`, `"baseline": [` + written.join(",")))
  refused_at: Text? = {
    _ = open("plan.json")
    none
  } catch json.Error(e) {
    some(e.path)
  }

  impossible = entries.find_where(((_, start, finish)) => finish < start)
  expect refused_at == impossible.map(at => "baseline[{at}]")
}

test "of several copies that save at once, one wins and the rest are told" {
  io.save("plan.json", encode(small_plan()))
  copies = [(11, opened()), (12, opened()), (13, opened())]
  simulate(only: [], () => {
    winners = tasks
      .map(copies, ((day, opened_file)) => {
        var file = copy opened_file
        file.save(starting_on(day)) catch ChangedElsewhere(_) { return none }
        some(day)
      })
      .filter_map(day => day)
    expect winners.size == 1 and saved() == starting_on(winners[0])
  })
}

test "whatever fails, the file is whole, and the next save isn't taken for a conflict" {
  var file = opened()
  file.save(starting_on(4))
  var is_saved = true
  simulate(() => file.save(starting_on(5)) catch io.Error(_) { is_saved = false })
  expect saved() == starting_on(5) or (not is_saved and saved() == starting_on(4))

  file.save(starting_on(7))
  Disk.restart(0)
  expect saved() == starting_on(7)
}

test "a save that was refused gives no right to replace the same plan from someone else" {
  io.save("plan.json", encode(small_plan()))
  var mine = opened(), theirs = opened()
  theirs.save(starting_on(11))
  expect mine.save(starting_on(12)) fails ChangedElsewhere {}

  theirs.save(starting_on(12))
  expect mine.save(starting_on(13)) fails ChangedElsewhere {}
  expect saved() == starting_on(12)
}

// Runs `work` while another program has its turn at the file, and is slow to give it up.
fn while_busy<E>(work: fn() fails E) {
  _ = tasks.all(
    () => {
      _ = tasks.sleep(1s)
      work()
    },
    () => io.update("plan.json", _ => {
      _ = tasks.sleep(time_to_wait * 2)
      fail ChangedElsewhere {}
    }) catch ChangedElsewhere(_) {},
  )
}

test "a save that never got its turn gives no right to replace the same plan from someone else" {
  io.save("plan.json", encode(small_plan()))
  var mine = opened(), theirs = opened()
  while_busy(() => {
    expect mine.save(starting_on(12)) fails io.Error { reason: :busy, .. }
  })

  theirs.save(starting_on(12))
  expect mine.save(small_plan()) fails ChangedElsewhere {}
  expect saved() == starting_on(12)
}

// With so few plans, the copies often save the same one.
type Day = Int where 4 <= it <= 6
type Who = Int where 0 <= it <= 2
type Obstacle = busy | full_disk
type Move = save(Who, Day) | fail_to_save(Who, Day, Obstacle) | reopen(Who) | delete_file

// The save writes nothing, and so it must earn no right to the file.
fn fail_to_save(edit file: PlanFile, plan: Plan, obstacle: Obstacle) {
  match obstacle {
    :busy => while_busy(() => { expect file.save(plan, wait: 1ms) fails _ })
    :full_disk => {
      free_bytes = Fs.free_bytes
      Fs.free_bytes = 0
      expect file.save(plan) fails _
      Fs.free_bytes = free_bytes
    }
  }
}

test "a copy replaces only what it last read or saved, or the very plan that it's saving" (
  moves: List<Move>,
) with Random = FakeRandom.new() {
  var files = [opened(), opened(), opened()]
  var last_seen: [Plan?; 3] = [none, none, none], on_disk: Plan? = none
  for move in moves {
    match move {
      :save(who, day)
          if on_disk is none or on_disk == last_seen[who] or on_disk == starting_on(day) => {
        files[who].save(starting_on(day))
        on_disk = starting_on(day)
        last_seen[who] = on_disk
      }
      :save(who, day) => expect files[who].save(starting_on(day)) fails ChangedElsewhere {}
      // A plan that the file already holds needs no writing, so it wouldn't fail.
      :fail_to_save(who, day, obstacle) => if on_disk != starting_on(day) {
        fail_to_save(edit files[who], starting_on(day), obstacle)
      }
      :reopen(who) => (files[who], last_seen[who]) = (opened(), on_disk)
      :delete_file => {
        io.remove("plan.json")
        on_disk = none
      }
    }

    expect saved() == on_disk
  }
}
