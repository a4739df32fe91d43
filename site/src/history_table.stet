// Who did what to a petition, and when.
import locale
import extra/data_table { DataTable }
import ../../src/history

pub view HistoryTable(id: Text) {
  live entries = Server.history.list(id)
  live columns = [
    data_table.column("what", "What happened", sortable: false, cell_class: "wrap"),
    data_table.column("name", "Who", also_shows: ["email"]),
    data_table.column("at", "When"),
  ]

  live table = data_table.table(@entries, entry => "{entry.number}", @columns)

  <DataTable table={@table} label="History" empty="The history begins when the petition is opened.">
    view cell(entry, field) {
      match field {
        "name" => <div>{entry.name} <small class="muted second-line">{entry.email}</small></div>
        "at" => "{locale.date_time(entry.at)}"
        else => <span class="what">{entry.what}</span>
      }
    }
  </DataTable>
}
