// Draws the table of tasks, with as many columns as the terminal has room for.
import unicode
import extra/term_ui as ui
import extra/tui { Style }
import ./columns { Column }
import ./editor { Version }
import ./styles { alarm_style, moved_style }
import ./wording

// Narrower screens leave these to the details below the table.
const columns_for_latest_dates = 80
const columns_for_deadlines = 96
const columns_for_years = 120

// So many characters of each name are always shown.
const name_characters = 12

// If the rows in view need more room than there is, these columns go, in this order.
const dispensable: [Column; 4] = [:deadline, :after, :days, :id]

const list_name = "tasks"

data SizedColumn { column: Column, width: Size }

// Returns the row that's now selected.
pub fn show(version: Version, selected: Size, screen_width: Size) -> Size {
  shown = fit(version, screen_width)
  headings = shown.map((SizedColumn { column, width }) => ui.TableColumn {
    title: column.title,
    width: :fixed(width),
    align: alignment(column),
  })

  ui.table_list(list_name, headings, version.schedule.plan.tasks.size, selected, (row, at) => {
    SizedColumn { column, width } = shown[at]
    whole = text(version, row, column, screen_width)
    is_tight = column == :task and width < name_width(whole)
    ui.label(
      if is_tight { unicode.first_graphemes(whole, name_characters) } else { whole[..] },
      style: style(version, row, column),
      align: alignment(column),
    )
  })
}

// For a table that's hidden. A list scrolls to its selection, so this gives it the top row as that.
pub fn keep_place(version: Version, screen_width: Size) {
  _ = show(version, ui.visible_items(list_name).0, screen_width)
}

fn text(version: Version, row: Size, column: Column, screen_width: Size) -> Text {
  columns.cell(version, row, column, day => {
    if screen_width >= columns_for_years { wording.iso_date(day) } else { wording.short_date(day) }
  })
}

// Chooses the columns and their widths, for the rows that are in view.
fn fit(version: Version, screen_width: Size) -> List<SizedColumn> {
  var shown = Column.all
    .filter(column => screen_width >= narrowest_screen(column))
    .map(column => SizedColumn { column, width: least_width(version, column, screen_width) })
  for column in dispensable {
    if total_width(shown) > screen_width { shown.retain(kept => kept.column != column) }
  }

  // If there's still too little room, the names give up the column that's for their ellipsis.
  spare = max(screen_width - total_width(shown), -1)

  // The names have five sevenths of what they share with After, or more if they need it.
  names = shown.find_where(kept => kept.column == :task) else panic("it never goes")
  if shown.find_where(kept => kept.column == :after) is some(after) {
    room = shown[names].width + shown[after].width + spare
    shown[names].width = max(shown[names].width, room * 5 / 7)
    shown[after].width = room - shown[names].width
  } else {
    shown[names].width += spare
  }

  shown
}

// Each column is followed by a gap, or by the scrollbar.
fn total_width(shown: [SizedColumn]) -> Int { shown.sum(kept => kept.width + 1) }

table narrowest_screen(column: Column) -> Size {
  :start_by or :end_by => columns_for_latest_dates
  :deadline            => columns_for_deadlines
  else                 => 0
}

fn least_width(version: Version, column: Column, screen_width: Size) -> Size {
  tasks = version.schedule.plan.tasks
  match column {
    :marks => if version.schedule.plan.status_date is none { 2 } else { 3 }
    :id => "{tasks.max_by(task => task.id)?.id else 1}".size
    :task => widest_in_view(version, column, row => name_width(tasks[row].name))
    :days => column.title.size
    :after => 3
    :slack | :moved =>
      widest_in_view(version, column, row => text(version, row, column, screen_width).size)
    :start | :end | :start_by | :end_by | :deadline =>
      max(column.title.size, if screen_width >= columns_for_years { 10 } else { 6 })
  }
}

fn widest_in_view(version: Version, column: Column, width: fn(Size) -> Size) -> Size {
  // These are from the last drawing, and a task may have been deleted since.
  (first, end) = ui.visible_items(list_name)
  var widest = column.title.size
  for row in first..min(end, version.schedule.plan.tasks.size) { widest = max(widest, width(row)) }
  widest
}

// A name that's cut short needs a column for its ellipsis.
fn name_width(name: Str) -> Size {
  start = unicode.first_graphemes(name, name_characters)
  tui.display_width(start) + if start == name { 0 } else { 1 }
}

fn alignment(column: Column) -> ui.Align {
  if column.is_number { :right } else { :left }
}

fn style(version: Version, row: Size, column: Column) -> Style {
  require row < version.schedule.plan.tasks.size

  // **Only a row that has moved is highlighted,** in all but the cells that may be red.
  claim if result == moved_style { columns.movement(version, row) != :unmoved }
  claim if columns.movement(version, row) != :unmoved and column is not :marks | :deadline {
    result == moved_style
  }

  if column == :marks or (column == :deadline and version.schedule.overrun(row) is not none) {
    alarm_style
  } else if columns.movement(version, row) != :unmoved {
    moved_style
  } else {
    Style {}
  }
}
