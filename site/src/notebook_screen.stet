// The learner's notebook, which has every correction that he has opened.
import icons { Icon }
import extra/data_table
import extra/data_table { DataTable }
import ../../src/notebook { Entry }
import ./shell { Shell }

view NotebookScreen() at "/notebook" in Shell {
  live entries = await Server.notebook.entries()

  <title>"Your notebook"</title>
  <main class="flow">
    <hgroup>
      <h1>"Your notebook"</h1>
      <p>"The corrections that you've opened. Those that keep coming up are first."</p>
    </hgroup>
    if @entries.is_empty() {
      <div class="empty">
        <Icon name={icons.notebook_pen}/>
        <p>"Nothing here yet. Write to the family, and open a correction when one is ready."</p>
      </div>
    } else {
      <EntryTable entries={@entries}/>
    }
  </main>
}

view EntryTable(entries: List<Entry>) {
  live columns = [
    data_table.column("now", "The family says"),
    data_table.column("was", "You wrote"),
    data_table.column("kind", "What changed", filter: true, searchable: false),
    data_table.column("times", "Times", numeric: true, searchable: false),
    data_table.column("message", "Last seen in", sortable: false, searchable: false),
  ]
  live table = data_table.table(entries, entry => entry.id, @columns)

  <DataTable table={@table} label="Corrections">
    view cell(entry, field) {
      match field {
        "now" => <b class="now" lang="yo">{or_dash(entry.now)}</b>
        "was" => <span class="was" lang="yo">{or_dash(entry.was)}</span>
        "kind" => <span class="badge">{entry.kind}</span>
        "times" => <span class="times">"{entry.times}"</span>
        else => <a lang="yo" href="/messages/{entry.message_id}/corrections">{entry.message}</a>
      }
    }
  </DataTable>
}

fn or_dash(words: Str) -> Text {
  if words.is_empty() { "—" } else { words }
}
