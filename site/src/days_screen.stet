// Every day of shearing.
import fields
import extra/data_table { DataTable }
import ../../src/account
import ../../src/days { ListedDay }
import ./day_forms { StartDayButton }
import ./layout { Shell }
import ./words { day_name, dollars }

// The table would put a blank last in both directions, so Earned sorts by a number of its own.
data Row { day: ListedDay, earned_order: Int }

Row is fields.Fields

// A day with no figure comes below $0.00.
fn row_for(day: ListedDay) -> Row { Row { day, earned_order: day.earned?.units else -1 } }

view DaysScreen() at "/days" in Shell {
  live me = await Server.account.me()
  live all_days = await Server.days.list()
  live columns = [
    data_table.column("day.date", "Day"),
    data_table.column("day.farm", "Farm"),
    data_table.column("day.flock", "Sort"),
    data_table.column("day.sheep", "Shorn"),
    data_table.column("earned_order", "Earned", searchable: false),
    data_table.column("day.is_signed_off", "Standing", cell_class: "wrap"),
  ].filter(column => @me.is_contractor or column.field != "earned_order")
  live table = data_table.table(@all_days.map(row_for), row => row.day.id, @columns)

  <title>"Days"</title>
  <header>
    <h1>"Days"</h1>
    if @me.is_contractor { <StartDayButton/> }
  </header>
  <DataTable table={@table} label="Days" empty="No shearing has been written up yet.">
    view cell(row, field) {
      day = row.day
      match field {
        "day.date" => <a class="row-link" href="/days/{day.id}">{day_name(day.date)}</a>
        "day.farm" => "{day.farm}"
        "day.sheep" => "{day.sheep.with_commas()}"
        "day.flock" => "{day.flock.label}"
        "earned_order" => "{day.earned.map(dollars) else "—"}"
        "day.is_signed_off" if day.is_signed_off => "Signed off"
        "day.is_signed_off" if day.open_claims + day.open_recounts == 0 => "Not signed off"
        "day.is_signed_off" => <span class="raddle">
          {words.how_many_open(day.open_claims, day.open_recounts)}
        </span>
        else => "{@table.cell_text(row, field)}"
      }
    }
  </DataTable>
}
