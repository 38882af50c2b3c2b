// All of the user's invitations and settlements, past and present.
import extra/data_table
import widgets/relative_time { RelativeTime }
import ../../src/settlements { Summary }
import ./layout { Empty, PartialBadge, Shell }
import ./wording { money }

view SettlementsScreen() at "/settlements" in Shell {
  live summaries = await Server.settlements.mine()
  live columns = [
    data_table.column("title", "Work", cell_class: "wrap"),
    data_table.column("partner", "With"),
    data_table.column("status", "Status"),
    data_table.column("total", "Total", sortable: false),
    data_table.column("moved_at", "Last move"),
  ]
  live table = data_table.table(@summaries, it => it.id, @columns, default_sort: "-moved_at")

  <title>"Settlements"</title>
  <h1>"Settlements"</h1>
  if @summaries.is_empty() {
    <Empty title="No settlements yet">
      <p>
        "When someone's volumes would add to one of your sets, invite them from that work's page."
      </p>
    </Empty>
  } else {
    <data_table.DataTable table={@table} label="Settlements">
      view cell(summary, field) {
        match field {
          "title" => <a class="row-link" href="/settlements/{summary.id}">
            <cite>{summary.title}</cite>
            <PartialBadge is_partial={summary.is_partial}/>
          </a>
          "status" => <StatusBadge summary={summary}/>
          "total" => if summary.total is some(total) { "{money(total, summary.currency)}" }
          "moved_at" => <RelativeTime at={summary.moved_at} is_past={true}/>
          else => "{@table.cell_text(summary, field)}"
        }
      }
    </data_table.DataTable>
  }
}

pub view StatusBadge(summary: Summary) {
  <span class="badge" class.warning={summary.is_turn} class.success={summary.is_completed}>
    {summary.status}
  </span>
}
