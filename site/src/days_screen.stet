// Every day of shearing.
import extra/data_table { DataTable }
import ../../src/account
import ../../src/days
import ./day_forms { StartDayButton }
import ./layout { Shell }
import ./words { day_name }

view DaysScreen() at "/days" in Shell {
  live me = await Server.account.me()
  live all_days = await Server.days.list()
  live columns = [
    data_table.column("date", "Day"),
    data_table.column("farm", "Farm"),
    data_table.column("flock", "Sort"),
    data_table.column("sheep", "Shorn"),
    data_table.column("is_signed_off", "Standing"),
  ]
  live table = data_table.table(@all_days, day => day.id, @columns)

  <title>"Days"</title>
  <header>
    <h1>"Days"</h1>
    if @me.is_contractor { <StartDayButton/> }
  </header>
  <DataTable table={@table} label="Days" empty="No shearing has been written up yet.">
    view cell(day, field) {
      match field {
        "date" => <a class="row-link" href="/days/{day.id}">{day_name(day.date)}</a>
        "sheep" => "{day.sheep.with_commas()}"
        "flock" => "{day.flock.label}"
        "is_signed_off" if day.is_signed_off => "Signed off"
        "is_signed_off" if day.open_claims + day.open_recounts == 0 => "Not signed off"
        "is_signed_off" => <span class="raddle">
          {words.how_many_open(day.open_claims, day.open_recounts)}
        </span>
        else => "{@table.cell_text(day, field)}"
      }
    }
  </DataTable>
}
