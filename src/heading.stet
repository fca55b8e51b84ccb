// Says where the whole project stands: its start, its finish against the baseline, and its status
// date.
import extra/tui { Run, Style }
import ./editor { Version }
import ./paragraph
import ./styles { moved_style }
import ./wording

// The status date comes last, and takes a line of its own sooner than be split between two.
pub fn runs(version: Version, width: Size) -> List<Run> {
  dates = project_dates(version)
  as_of = wording.as_of(version.schedule.plan.status_date else return dates)
  joined = dates + [Run { text: "   {as_of}" }]
  is_room = paragraph.styled_height(joined, width) == paragraph.styled_height(dates, width)
  if is_room { joined } else { dates + [Run { text: "\n{as_of}" }] }
}

fn project_dates(version: Version) -> List<Run> {
  start = wording.long_date(version.schedule.plan.start.day_number())
  finish = version.schedule.finish else return [Run { text: "Start {start}" }]
  moved = version.comparison?.finish is some(was) and was != finish
  [
    Run { text: "Start {start}   " },
    Run { text: "Finish {wording.long_date(finish)}   ", style: Style { bold: true } },
    Run { text: against_baseline(version), style: if moved { moved_style } else { Style {} } },
  ]
}

// Says where the finish stands, as in "2 days after baseline".
pub fn against_baseline(version: Version) -> Text {
  comparison = version.comparison else return "No baseline"
  deleted = if comparison.deleted > 0 { ", {comparison.deleted} deleted" } else { "" }
  (some(was), some(finish)) =
    (comparison.finish, version.schedule.finish) else return "Baseline saved{deleted}"
  if was == finish { return "Same as baseline{deleted}" }

  days = version.schedule.finish_shift(was, finish).abs().with_noun("day", "days")
  "{days} {if finish > was { "after" } else { "before" }} baseline{deleted}"
}
