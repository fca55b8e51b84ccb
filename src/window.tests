// These tests read what's drawn in windows of different sizes.
import system { FakeDisk }
import ./samples { example }
import ./screen { Screen, down, saved_plan }

with Fs, Disk, FileInfo, FileControl = FakeDisk.new()

const too_small = "Window too small: 60 by 12 is needed."

test "twelve rows have the table, the missed deadline and the last edit's result" {
  var screen = Screen.new(example(), (each(80, 60), 12))
  text = screen.press(down.repeat(7))
  expect text.contains("# Task Days After Start End ") and text.contains(" Slack Moved\n")
  expect ["\n6 Build partit", "\n7 Run cables 4", "\n8 Paint 3"].all(row => text.contains(row))
  expect text.replace("\n", " ")
    .contains("Task 14 misses its deadline, Fri 2027-04-16, by 1 working day")

  edited = screen.press("-")
  expect edited.lines().any(line => line.starts_with("* 8 Paint 2 6 ") and line.contains(" 0"))
  expect edited.replace("\n", " ").contains("the finish is 1 working day earlier, Fri 2027-04-16")
}

test "sixty columns have the start of each name, and the latest dates in the details" {
  var screen = Screen.new(example(), (60, 24))
  row = screen.press("").lines().first_where(line => line.starts_with("2 ")) else ""
  expect row.starts_with("2 Design the f") and row.contains(" Mar 03 Mar 09 2")
  expect screen.press(down.repeat(7)).contains("Latest 2027-04-07 to 2027-04-09")
}

test "a window that's too small says so, and takes no key but q" {
  var screen = Screen.new(example())
  before = screen.press(down.repeat(2))
  screen.session.resize((40, 24))
  expect screen.press("+d").trim() == too_small

  screen.session.resize((80, 24))
  expect screen.press("") == before and screen.app.selected == 2
  expect screen.app.editor.plan() == example() and saved_plan() is none

  screen.session.resize((80, 11))
  expect screen.press("").trim() == too_small
  _ = screen.press("q")
  expect screen.session.has_quit()
}

test "a standard terminal has everything" {
  var screen = Screen.new(example())
  expect screen.render().text().trim_end() == """
    Start Mon 2027-03-01   Finish Mon 2027-04-19   No baseline
    ────────────────────────────────────────────────────────────────────────────────
        # Task              Days After    Start  End    Start by End by Slack Moved
        1 Sign the lease       2          Mar 01 Mar 02 Mar 03   Mar 04     2      ┃
        2 Design the floor…    5 1        Mar 03 Mar 09 Mar 05   Mar 11     2      ┃
        3 Get the building…    1 2        Mar 10 Mar 10 Mar 12   Mar 12     2      ┃
        4 Order furniture      2 2        Mar 10 Mar 11 Mar 18   Mar 19     6      ┃
        5 Order the intern…    1 1        Mar 03 Mar 03 Mar 12   Mar 12     7      ┃
        6 Build partitions     8 3+10     Mar 22 Apr 02 Mar 24   Apr 06     2      ┃
        7 Run cables           4 6        Apr 05 Apr 08 Apr 07   Apr 12     2      ┃
        8 Paint                3 6        Apr 05 Apr 07 Apr 07   Apr 09     2      ┃
    *   9 Assemble furnitu…    3 4+21 8+2 Apr 12 Apr 14 Apr 12   Apr 14     0
       10 Connect the netw…    2 5+30 7   Apr 09 Apr 12 Apr 13   Apr 14     2
       11 Tell clients         2 1        Mar 03 Mar 04 Apr 15   Apr 16    29
    ────────────────────────────────────────────────────────────────────────────────
    1 Sign the lease: 2 working days
    Earliest 2027-03-01 to 2027-03-02   Latest 2027-03-03 to 2027-03-04
    Can slip 2 working days without delaying the finish.

    ! Task 14 misses its deadline, Fri 2027-04-16, by 1 working day
      1 Sign the lease → 2 Design the floor plan → 3 Get the building permit →
      wait 10 days → 6 Build partitions → 8 Paint → wait 2 days → 9 Assemble     …

    a add  e edit  h holidays  b baseline  x export  u undo  ! chain  ? help  q quit
    """
}
