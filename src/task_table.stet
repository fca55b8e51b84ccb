// Draws the table of tasks, with as many columns as the terminal has room for.
import extra/term_ui as ui
import extra/tui { Style }
import ./columns { Column }
import ./editor { Version }
import ./wording

// Narrower screens leave these to the details below the table.
const columns_for_deadlines = 96
const columns_for_years = 120

pub const moved_style = Style { color: :yellow, bold: true }
pub const alarm_style = Style { color: :red, bold: true }

// Returns the row that's now selected.
pub fn show(version: Version, selected: Size, screen_width: Size) -> Size {
  tasks = version.schedule.plan.tasks
  has_years = screen_width >= columns_for_years
  id_width = "{tasks.map(task => task.id).max() else 1}".size
  shown = Column.all.filter(column => column != :deadline or screen_width >= columns_for_deadlines)
  headings = shown.map(column => ui.TableColumn {
    title: column.title,
    width: width(column, id_width, has_years),
    align: alignment(column),
  })

  ui.table_list("tasks", headings, tasks.size, selected, (row, at) => {
    text = columns.cell(version, row, shown[at], day => {
      if has_years { wording.iso_date(day) } else { wording.short_date(day) }
    })

    ui.label(text, style: style(version, row, shown[at]), align: alignment(shown[at]))
  })
}

fn width(column: Column, id_width: Size, has_years: Bool) -> ui.Length {
  match column {
    :marks => :fixed(2)
    :id => :fixed(id_width)
    :task => :weighted(5)
    :after => :weighted(2)
    :days | :slack | :moved => :fixed(column.title.size)
    :start | :end | :start_by | :end_by | :deadline =>
      :fixed(max(column.title.size, if has_years { 10 } else { 6 }))
  }
}

fn alignment(column: Column) -> ui.Align {
  if column.is_number { :right } else { :left }
}

fn style(version: Version, row: Size, column: Column) -> Style {
  require row < version.schedule.plan.tasks.size

  // **Only a row that has moved is highlighted,** in all but the cells that may be red.
  claim if result == moved_style { columns.movement(version, row) != :unmoved }
  claim if columns.movement(version, row) != :unmoved and column is not :marks | :deadline {
    result == moved_style
  }

  if column == :marks or (column == :deadline and version.schedule.overrun(row) is not none) {
    alarm_style
  } else if columns.movement(version, row) != :unmoved {
    moved_style
  } else {
    Style {}
  }
}
