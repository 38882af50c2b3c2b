// Every cataloged work, to search and sort.
import icons { Icon }
import extra/data_table
import ../../src/account
import ../../src/catalog { Entry }
import ./layout { Empty, Shell }

view CatalogScreen() at "/catalog" in Shell {
  live entries = await Server.catalog.list()
  live is_librarian = await Server.account.is_librarian()

  <title>"Catalog"</title>
  <header>
    <hgroup>
      <h1>"Catalog"</h1>
      <p>"Open a work to list the volumes that you own, and to see who has the rest."</p>
    </hgroup>
    if @is_librarian {
      <a class="button primary" href="/catalog/new"><Icon name={icons.plus}/>"Catalog a work"</a>
    }
  </header>
  if @entries.is_empty() {
    <Empty title="Nothing is cataloged yet">
      <p>"Scholars can list their volumes once a librarian has cataloged the work."</p>
      if @is_librarian {
        <button on.click={await Server.catalog.add_standard_works()}>
          "Start with some standard dictionaries"
        </button>
      }
    </Empty>
  } else {
    <CatalogTable entries={@entries}/>
  }
}

view CatalogTable(entries: List<Entry>) {
  live columns = [
    data_table.column("title", "Work", cell_class: "wrap", also_shows: ["edition"]),
    data_table.column("language", "Language", filter: true),
    data_table.column("volume_count", "Volumes"),
    data_table.column("owner_count", "Owners"),
    data_table.column("owned", "Yours"),
  ]
  live table = data_table.table(entries, entry => entry.id, @columns, default_sort: "title")

  <data_table.DataTable table={@table} label="Works">
    view cell(entry, field) {
      match field {
        "title" => <TitleCell entry={entry}/>
        "owned" => if entry.owned > 0 {
          <span class="badge primary">"{entry.owned} of {entry.volume_count}"</span>
        }
        else => "{@table.cell_text(entry, field)}"
      }
    }
  </data_table.DataTable>
}

view TitleCell(entry: Entry) {
  <div class="two-lines">
    <a class="row-link" href="/works/{entry.id}"><cite>{entry.title}</cite></a>
    <small>{entry.edition}</small>
  </div>
}
