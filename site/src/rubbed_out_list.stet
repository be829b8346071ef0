// The writings of a day's runs that have been rubbed out.
import locale
import extra/data_table
import ../../src/tally { RubbedOutRun, Tally }

pub view RubbedOutList(tally: Tally) {
  live columns = [
    data_table.column("number", "Run", sortable: false),
    data_table.column("written", "Counts", sortable: false, cell_class: "counts"),
    data_table.column("farmer_count", "Farmer's count", sortable: false),
    data_table.column("written_at", "Written", sortable: false),
    data_table.column("rubbed_out_at", "Rubbed out", sortable: false),
  ]
  live table = data_table.table(tally.rubbed_out, run => "{run.id}", @columns)
  live one_page = data_table.Query {}.page_size

  <section class="rubbed-out" aria-label="Rubbed out">
    <h2>"Rubbed out"</h2>
    <p class="muted">"These don't count toward the totals, the pay or anyone's pace."</p>
    <data_table.Table table={@table} label="Rubbed-out runs">
      view cell(run, field) {
        match field {
          "number" => "Run {run.number}"
          "written" => "{counts(tally, run)}"
          "farmer_count" => "{run.farmer_count.with_commas()}"
          "written_at" => "{locale.date_time(run.written_at)}"
          else => "{locale.date_time(run.rubbed_out_at)}"
        }
      }
    </data_table.Table>
    if tally.rubbed_out.size > @one_page { <data_table.Footer table={@table}/> }
  </section>
}

fn counts(tally: Tally, run: RubbedOutRun) -> Text {
  tally.shearers[..run.written.size].map(it => "{it.name} {run.written[it.stand]}").join(", ")
}
