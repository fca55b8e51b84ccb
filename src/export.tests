import time { Date }
import ./calendar { Length }
import ./editor { Editor }
import ./network { Wait }
import ./plan { Done, Plan, Predecessor, Task }
import ./samples { begun, january, small_plan }
import ./model

test "an export has the table, the bars and the chain of a missed deadline" {
  var editor = Editor.new(small_plan())
  _ = editor.apply(:save_baseline)
  _ = editor.apply(:replace_task(3, Task {
    ..editor.plan().tasks[3],
    days: 4,
    deadline: january(18),
  }))

  expect text(editor.current.value) == """
    PROJECT DATES AND SLACK
    Start     Mon 2027-01-04
    Finish    Tue 2027-01-19 (1 day after baseline)
    Holidays  2027-01-06

        #  Task        Days  After  Start       End         Start by    End by      Slack  Deadline    Moved
    *   1  Sign lease     1         2027-01-04  2027-01-04  2027-01-04  2027-01-04      0
    *   2  Paint          3  1      2027-01-05  2027-01-08  2027-01-05  2027-01-08      0
        3  Pack           4  1      2027-01-05  2027-01-11  2027-01-08  2027-01-13      2
    *!  4  Move in        4  2+5 3  2027-01-14  2027-01-19  2027-01-14  2027-01-19      0  2027-01-18     +1

    * critical   ! misses its deadline   3+5 after task 3 and a wait of 5 calendar days

                  |2027-01-04   |2027-01-18
    1 Sign lease  #
    2 Paint        # ##
    3 Pack         = ==  =..
    4 Move in               ##  #!

    # critical work   = other work   . slack   ! work past its deadline
    Each mark is 1 calendar day. Days off are blank.

    ! Task 4 misses its deadline, Mon 2027-01-18, by 1 working day
    2027-01-04                    project starts
    2027-01-04 to 2027-01-04  1d  1 Sign lease
    2027-01-05 to 2027-01-08  3d  2 Paint
                                  wait 5 days
    2027-01-14 to 2027-01-19  4d  4 Move in

    """
}

test "an export has the status date, the recorded work and the days left" {
  var plan = begun()
  plan.tasks[0].deadline = january(4)
  expect text(Editor.new(plan).current.value) == """
    PROJECT DATES AND SLACK
    As of Fri 2027-01-08
    Start     Mon 2027-01-04
    Finish    Wed 2027-01-20 (no baseline)
    Holidays  2027-01-06

        #  Task        Days  After  Start       End         Start by    End by      Slack  Deadline    Moved
     !  1  Sign lease     1         2027-01-04  2027-01-05                           done  2027-01-04
    *>  2  Paint          3  1      2027-01-07  2027-01-12  2027-01-11  2027-01-12      0
        3  Pack           4  1      2027-01-11  2027-01-14  2027-01-12  2027-01-15      1
    *   4  Move in        3  2+5 3  2027-01-18  2027-01-20  2027-01-18  2027-01-20      0

    * critical   ! misses its deadline   > under way   3+5 after task 3 and a wait of 5 calendar days

    > 2 Paint: under way, with 2 days left from Mon 2027-01-11

                  |2027-01-04   |2027-01-18
    1 Sign lease  o!
    2 Paint          oo  ##
    3 Pack               ====.
    4 Move in                   ###

    # critical work   = other work   . slack   ! work past its deadline   o done
    Each mark is 1 calendar day. Days off are blank.

    ! Task 1 missed its deadline, Mon 2027-01-04, by 1 working day
    2027-01-04 to 2027-01-05    1 Sign lease (done)

    """
}

test "an export lists every Not before date in the table's order, even a done task's" {
  var plan = Plan { ..small_plan(), status_date: january(4) }
  plan.tasks[0].progress = :done(Done { started: january(4), ended: january(4) })
  plan.tasks[0].not_before = january(2)
  plan.tasks[3].not_before = january(21)
  plan.tasks.reverse()
  expect text(Editor.new(plan).current.value).contains(
    "\n\n4 Move in: not before Thu 2027-01-21\n1 Sign lease: not before Sat 2027-01-02\n\n"
  )
}

fn one_task(start: Date, days: Length) -> Plan {
  Plan { start, tasks: [Task { id: 1, name: "A", days }] }
}

test "a project of 97 or 100 days has a mark for each, and one of 101 for every two" {
  (of_march, days, scale) =
    each((5, 69, "1 calendar day"), (7, 71, "1 calendar day"), (7, 72, "2 calendar days"))
  start = Date.of(2027, 3, of_march) else panic("it's a date")
  exported = text(Editor.new(one_task(start, days)).current.value)
  expect exported.contains("Each mark is {scale}.") and exported.contains("\n     |2027-03-01 ")
  if days < 72 {
    expect exported.lines().any(line => line.starts_with("1 A ") and line.count("#") == days)
  }
}

test "from any weekday, only a project of over 100 days has its bars squeezed into 100 marks" {
  // These lengths lie around 100 and 200 calendar days.
  plan = one_task(january(each(4..=10)), each(65, 135) + each(0..=10))
  finish = model.finish(plan) else panic("it has a task")
  days = plan.start.monday().through(finish)
  scale = if plan.start.through(finish).size <= 100 { 1 } else { days.size.ceil_div(100) }

  var bar = ""
  for dates in days.chunks(scale) {
    has_work = dates.any(date => plan.start <= date and model.is_working(plan, date))
    bar.push(if has_work { '#' } else { ' ' })
  }

  exported = text(Editor.new(plan).current.value)
  expect exported.contains("\n1 A  {bar}\n") and exported.contains("Each mark is {scale} calendar")
}

test "a task that follows many others doesn't widen every row" {
  jobs = List.filled_by(60, at => Task { id: at + 1, name: "Job", days: 1 })
  last = Task {
    id: 61,
    name: "Move",
    days: 1,
    after: jobs.map(job => Predecessor { task: job.id }),
  }

  editor = Editor.new(Plan { start: january(4), tasks: jobs + [last] })
  expect text(editor.current.value).lines().all(line => line.size <= 140)
}

test "however many links there are, the table stays narrow, and has each in its task's rows" (
  link_counts: [u8; 3],
  wait: Wait,
) {
  jobs = List.filled_by(255, at => Task { id: at + 1, name: "Job", days: 1 })
  followers = List.filled_by(link_counts.size, at => Task {
    id: 1000 + at,
    name: "Move",
    days: 1,
    after: jobs[..link_counts[at]].map(job => Predecessor { task: job.id, wait: wait / 2 }),
  })

  plan = Plan { start: january(4), tasks: followers + jobs }
  exported = task_table(Editor.new(plan).current.value)
  lines = exported.lines()
  expect lines.all(line => line.size <= 140)

  // Read the After column back. A line with no name goes on with the task above it.
  from = lines[0].find_bytes("After") else panic("it's a heading")
  to = lines[0].find_bytes("Start") else panic("it's a heading")
  var cells = List<Text>()
  for line in lines[1..].filter(line => not line.is_empty() and not line.contains("critical")) {
    cell = line[from..min(to, line.size)].trim()
    if line[..from].is_blank() { cells[cells.size - 1].add(" {cell}") } else { cells.push(cell) }
  }

  expect cells == plan.tasks.map(task => wording.predecessors(task.after))
}
