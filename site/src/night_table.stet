// The chart's figures, for anyone who wants them exactly or can't see the picture.
import extra/data_table
import ./calendar
import ./logbook { Entry }

pub view NightTable(entries: List<Entry>) {
  var query = data_table.Query { page_size: calendar.night_count }
  live columns = [
    data_table.column("night", "Night"),
    data_table.column("moon", "Moon", sortable: false),
    data_table.column("hunted", "Hunted", numeric: true),
    data_table.column("starved", "Starved", numeric: true),
    data_table.column("alive", "Survivors", numeric: true),
    data_table.column("bellies", "Bellies", numeric: true),
  ]
  live table = data_table.table(
    entries,
    entry => "{entry.night}",
    @columns,
    @query,
    default_sort: "night",
    on.query: @query = value,
  )

  <data_table.Table table={@table} label="Night by night">
    view cell(entry, field) { {cell_text(entry, field)} }
  </data_table.Table>
}

fn cell_text(entry: Entry, field: Str) -> Text {
  match field {
    "night" => "{entry.night}"
    "moon" => entry.moon
    "hunted" => entry.hunted.with_commas()
    "starved" => entry.starved.with_commas()
    "alive" => entry.alive.with_commas()
    else => "{entry.bellies}%"
  }
}
