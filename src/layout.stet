// Shares the window's rows among the parts of the main screen.

// The smallest window in which anything is shown.
pub const least_columns = 60
pub const least_rows = 12

// The table's headings and the selected task, and its headings and three tasks.
const table_of_one = 2
const table_of_three = 4

// A failed save can be told in two lines: the end of its reason, and the spare file's name.
const short_save_error = 2

// Even with the largest numbers, the heading and the alarm each fit in two of the shortest lines.
pub type TwoAtMost = Int where 0 <= it <= 2

// How many lines each part has. The table has all the rest.
pub data Heights {
  heading: TwoAtMost,
  alarm: TwoAtMost,
  notice: Size,
  save_error: Size,
  // The lines above and below the table.
  rules: Size,
  keys: Size,
  details: Size,
  chain: Size,
}

pub spec fn Heights.total(self) -> Int {
  @heading + @alarm + @notice + @save_error + @rules + @keys + @details + @chain
}

pub fn share(rows: Size, wanted: Heights) -> Heights {
  require rows >= least_rows

  // **The table never vanishes.** It has room for its headings and three tasks, or for one if a
  // save has failed.
  claim rows - result.total() >= if wanted.save_error == 0 { 4 } else { 2 }

  // **No message vanishes either.**
  claim result.heading == wanted.heading and result.alarm == wanted.alarm
  claim result.notice >= min(wanted.notice, 4) and result.save_error >= min(wanted.save_error, 2)

  // The details are whole or not there, and a window with room for everything loses nothing.
  claim result.details == wanted.details or result.details == 0
  claim if wanted.total() + 4 <= rows { result == wanted }

  var left = rows - wanted.heading - wanted.alarm
  notice = min(wanted.notice, left - table_of_three)
  left -= notice
  save_error = if wanted.save_error <= left - table_of_one {
    wanted.save_error
  } else {
    short_save_error
  }

  left = max(left - save_error - table_of_three, 0)

  rules = all_or_nothing(edit left, wanted.rules)
  keys = all_or_nothing(edit left, wanted.keys)
  details = all_or_nothing(edit left, wanted.details)
  Heights { ..wanted, notice, save_error, rules, keys, details, chain: min(wanted.chain, left) }
}

fn all_or_nothing(edit left: Int, wanted: Size) -> Size {
  if wanted > left { return 0 }
  left -= wanted
  wanted
}
