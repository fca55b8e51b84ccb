// Dates and plans for the tests to share, and why a plan is refused.
import json
import time { Date, DayNumber }
import ./calendar { Span }
import ./plan { Done, Plan, Predecessor, Task, UnderWay }
import ./schedule { Schedule }

// January 4, 2027 is a Monday.
pub fn january(day: Int) -> Date { Date.of(2027, 1, day) else panic("not in January") }

pub fn day(of_january: Int) -> DayNumber { january(of_january).day_number() }

pub fn span(start: Int, finish: Int) -> Span { Span { start: day(start), finish: day(finish) } }

// Four tasks in January. Packing has two days of slack, and the rest is critical. It all ends on
// Monday the 18th.
pub fn small_plan() -> Plan {
  Plan {
    start: january(4),
    holidays: [january(6)],
    tasks: [
      Task { id: 1, name: "Sign lease", days: 1 },
      Task { id: 2, name: "Paint", days: 3, after: [Predecessor { task: 1 }] },
      Task { id: 3, name: "Pack", days: 4, after: [Predecessor { task: 1 }] },
      Task {
        id: 4,
        name: "Move in",
        days: 3,
        after: [Predecessor { task: 2, wait: 5 }, Predecessor { task: 3 }],
      },
    ],
  }
}

// The small plan as of Friday the 8th. The lease was signed a day late, and painting has begun.
pub fn begun() -> Plan {
  var plan = Plan { ..small_plan(), status_date: january(8) }
  plan.tasks[0].progress = :done(Done { started: january(4), ended: january(5) })
  plan.tasks[1].progress = :under_way(UnderWay { started: january(7), days_left: 2 })
  plan
}

pub const example_json: [u8] = embed "../examples/office-move.json"

// The plan that README.md opens. It has 14 tasks from March 1, and the last misses its deadline by
// a day.
pub fn example() -> Plan {
  json.decode<Plan>(example_json) catch _ { panic("it's a plan") }
}

// Why the plan can't be scheduled, or "none".
pub fn refusal(plan: Plan) -> Text {
  _ = Schedule.new(plan) catch problem { return problem.message() }
  "none"
}
