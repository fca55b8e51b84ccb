import ./calendar { Length }
import ./heading
import ./plan { Predecessor }
import ./samples { january, small_plan }

fn Editor.set_days(edit self, row: Size, days: Length) -> Text {
  @apply(:replace_task(row, Task { ..@plan().tasks[row], days })).answer
}

test "each edit says whether it moved the finish" {
  var editor = Editor.new(small_plan())
  expect editor.set_days(2, 6) == "Task 3 takes 6 days: the finish stays Mon 2027-01-18."
  expect editor.set_days(2, 7)
    == "Task 3 takes 7 days: the finish is 1 working day later, Tue 2027-01-19."
  expect editor.set_days(2, 7) == "Nothing changed."
  expect editor.apply(:set_start(january(1))).answer
    == "Start set to 2027-01-01: the finish is 1 working day earlier, Mon 2027-01-18."
}

test "holidays are kept in order, once each, and move the work" {
  var editor = Editor.new(small_plan())
  expect editor.apply(:add_holidays([january(18), january(1), january(6)])).answer
    == "Added 3 holidays: the finish is 1 working day later, Tue 2027-01-19."
  expect editor.plan().holidays == [january(1), january(6), january(18)]
  expect editor.apply(:remove_holiday(january(18))).answer
    == "Removed holiday 2027-01-18: the finish is 1 working day earlier, Mon 2027-01-18."
}

test "deleting a task removes the links to it" {
  var editor = Editor.new(small_plan())
  expect editor.apply(:delete_task(1)).answer.starts_with("Deleted task 2 and its links:")
  expect editor.plan().tasks[2].after == [Predecessor { task: 3 }]
}

test "an edit that makes a circle is refused" {
  var editor = Editor.new(small_plan())
  circular = Task { ..editor.plan().tasks[0], after: [Predecessor { task: 4 }] }
  expect editor.apply(:replace_task(0, circular)) fails :circle(_)
  expect editor.plan() == small_plan() and editor.past.is_empty()
}

test "edits can be undone and redone, until there's a new one" {
  var editor = Editor.new(small_plan())
  _ = editor.set_days(3, 1)
  shorter = copy editor.plan()
  expect editor.undo().answer
    == "Undone (Task 4 takes 1 day): the finish is 2 working days later, Mon 2027-01-18."
  expect editor.plan() == small_plan() and editor.undo().answer == "There's nothing to undo."

  _ = editor.redo()
  expect editor.plan() == shorter
  _ = editor.undo()
  _ = editor.apply(:save_baseline)
  expect editor.redo().answer == "There's nothing to redo."
}

test "a new task doesn't get the number of one in the baseline" {
  var editor = Editor.new(small_plan())
  _ = editor.apply(:save_baseline)
  _ = editor.apply(:delete_task(3))
  expect editor.unused_id() == 5

  _ = editor.apply(:add_task(Task { id: Int.max_value(), name: "Last", days: 1 }))
  expect editor.unused_id() is none
}

test "each edit changes just what it names" {
  var editor = Editor.new(small_plan()), expected = small_plan()
  clean = Task { id: 9, name: "Clean", days: 2, after: [Predecessor { task: 4, wait: 1 }] }
  match each(0..5) {
    0 => {
      _ = editor.apply(:add_task(clean))
      expected.tasks.push(clean)
    }
    1 => {
      _ = editor.apply(:swap_rows(0, 3))
      expected.tasks = [3, 1, 2, 0].map(row => small_plan().tasks[row])
    }
    2 => {
      _ = editor.apply(:delete_task(2))
      expected.tasks = [0, 1, 3].map(row => small_plan().tasks[row])
      expected.tasks[2].after = [Predecessor { task: 2, wait: 5 }]
    }
    3 => {
      _ = editor.apply(:set_start(january(9)))
      expected.start = january(9)
    }
    else => {
      _ = editor.apply(:remove_holiday(january(6)))
      expected.holidays = []
    }
  }

  expect editor.plan() == expected
}

test "a plan can lose its last task, even with a baseline" {
  var editor = Editor.new(Plan { start: january(4), tasks: small_plan().tasks[..1] })
  _ = editor.apply(:save_baseline)
  expect editor.apply(:delete_task(0)).answer == "Deleted task 1: there are no tasks."
  expect heading.against_baseline(editor.current.value) == "Baseline saved, 1 deleted"
}
