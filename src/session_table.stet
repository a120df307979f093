// A table of sessions, for search results and for a guest's devices.
import extra/term_ui as ui
import extra/tui { Style }
import ./portal { Portal, SessionId }
import ./session { State }
import ./wording

pub table state_style(state: State) -> Style {
  :unauthenticated => Style {}
  :active          => Style { color: :green }
  :idle            => Style { color: :yellow }
  :expired         => Style { color: :magenta }
  :exhausted       => Style { color: :red }
}

table Column | title: Str | width: ui.Length | align: ui.Align {
  guest      | "Guest"    | :fill            | :left
  mac        | "MAC"      | :fixed(17)       | :left
  device     | "Device"   | :fill            | :left
  state      | "State"    | :fixed(15)       | :left
  total      | "Total"    | :fixed(8)        | :right
}

const headings: List<ui.TableColumn> = Column.all.map(column => {
  ui.TableColumn { title: column.title, width: column.width, align: column.align }
})

// Returns the selected row.
pub fn show(
  portal: Portal,
  ids: [SessionId],
  selected: Size,
  dim_from: Size = Size.largest(),
  takes_focus: Bool = true,
) -> Size {
  ui.table_list(
    "sessions",
    headings,
    ids.size,
    selected,
    takes_focus: takes_focus,
    (row, column) => {
      cell(portal, ids[row], Column.all[column], is_dim: row >= dim_from)
    },
  )
}

// Draws the same table, dimmed and with nothing to select. `ui.table_list` always highlights a row.
pub fn show_unmatched(portal: Portal, ids: [SessionId]) {
  ui.row(() => {
    table_row(column => ui.label(column.title, style: Style { bold: true }, align: column.align))
    ui.label(" ")  // The list keeps this column for its scrollbar.
  })

  ui.scroll_list("unmatched", ids.size, takes_focus: false, row => {
    table_row(column => cell(portal, ids[row], column, is_dim: true))
  })
}

fn table_row(draw: fn(Column)) {
  ui.row(width: :fill, gap: 1, () => {
    for column in Column.all { ui.column(width: column.width, () => draw(column)) }
  })
}

fn cell(portal: Portal, id: SessionId, column: Column, is_dim: Bool) {
  session = portal.sessions.at(id)
  text: Text = match column {
    :guest => portal.username(id) else "-"
    :mac => "{portal.mac(id)}"
    :device => portal.device_name(id)
    :state => session.state().label
    :total => wording.short_size(session.used())
  }

  style = if column is :state { state_style(session.state()) } else { Style {} }
  ui.label(text, style: Style { ..style, dim: is_dim }, align: column.align)
}
