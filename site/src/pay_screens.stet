// A shearer's pay for a week, and the contractor's wages for the whole gang.
import icons { Icon }
import time
import extra/data_table
import ../../src/pay { AtStake, PaySheet, Week }
import ./layout { Shell }
import ./words { day_name, dollars }

view MyPay(week: time.Date? = none) at "/pay" in Shell {
  live sheet = await Server.pay.sheet(none, week)

  <Sheet title="Your pay" note="Only you and the contractor can see this." sheet={@sheet}/>
}

view TheirPay(id: Text, week: time.Date? = none) at "/wages/{id}" in Shell {
  live sheet = await Server.pay.sheet(id, week)

  <Sheet
    title="{@sheet.name}'s pay"
    note="Only you and {@sheet.name} can see this."
    sheet={@sheet}
  />
}

view Sheet(title: Str, note: Str, sheet: PaySheet) {
  live could_gain = sheet.lines.sum(line => line.rate * line.gaining.sheep)
  live could_lose = sheet.lines.sum(line => line.rate * line.losing.sheep)
  live columns = [
    data_table.column("date", "Day"),
    data_table.column("farm", "Farm"),
    data_table.column("sheep", "Shorn"),
    data_table.column("rate", "Per head"),
    data_table.column("pay", "Pay"),
    data_table.column("is_final", "Standing"),
  ]
  live table = data_table.table(sheet.lines, line => line.day_id, @columns, is_paged: false)

  <Heading title={title} note={note} week={sheet.week}/>
  <dl class="stats">
    <div><dt>"Earned"</dt><dd>{dollars(sheet.lines.sum(line => line.pay))}</dd></div>
    <div><dt>"Sheep shorn"</dt><dd>{sheet.lines.sum(line => line.sheep).with_commas()}</dd></div>
    if @could_gain > 0.00 {
      <div>
        <dt>"{what_is_open(sheet.lines.map(line => line.gaining))} could add"</dt>
        <dd class="raddle">{dollars(@could_gain)}</dd>
      </div>
    }
    if @could_lose > 0.00 {
      <div>
        <dt>"{what_is_open(sheet.lines.map(line => line.losing))} could take"</dt>
        <dd class="raddle">{dollars(@could_lose)}</dd>
      </div>
    }
  </dl>
  <data_table.Table table={@table} label={title} empty="No days on a stand this week.">
    view cell(line, field) {
      match field {
        "date" => <a class="row-link" href="/days/{line.day_id}">{day_name(line.date)}</a>
        "farm" => "{line.farm}"
        "sheep" => "{line.sheep.with_commas()} {line.flock.name}"
        "rate" => "{dollars(line.rate)}"
        "pay" => "{dollars(line.pay)}"
        _ if line.gaining.sheep + line.losing.sheep > 0 => <span class="raddle">
          "{line.gaining.sheep + line.losing.sheep} in dispute"
        </span>
        else => "{standing(line.is_final)}"
      }
    }
  </data_table.Table>
}

view WagesScreen(week: time.Date? = none) at "/wages" in Shell {
  live wages = await Server.pay.wages(week)
  live columns = [
    data_table.column("name", "Shearer"),
    data_table.column("days", "Days"),
    data_table.column("sheep", "Shorn"),
    data_table.column("pay", "Pay"),
    data_table.column("is_final", "Standing"),
  ]
  live table = data_table.table(@wages.rows, row => row.shearer_id, @columns, is_paged: false)

  <Heading title="Wages" note="Each shearer sees only their own." week={@wages.week}/>
  <dl class="stats">
    <div><dt>"To pay"</dt><dd>{dollars(@wages.rows.sum(row => row.pay))}</dd></div>
    <div><dt>"Sheep shorn"</dt><dd>{@wages.rows.sum(row => row.sheep).with_commas()}</dd></div>
  </dl>
  <data_table.Table table={@table} label="Wages" empty="There was no shearing this week.">
    view cell(row, field) {
      match field {
        "name" => <a class="row-link" href="/wages/{row.shearer_id}?week={@wages.week.monday}">
          "{row.name}"
        </a>
        "sheep" => "{row.sheep.with_commas()}"
        "pay" => "{dollars(row.pay)}"
        "is_final" => "{standing(row.is_final)}"
        else => "{@table.cell_text(row, field)}"
      }
    }
  </data_table.Table>
}

view Heading(title: Str, note: Str, week: Week) {
  <title>{title}</title>
  <header>
    <hgroup><h1>{title}</h1><p>"The week from {day_name(week.monday)}. {note}"</p></hgroup>
    if week.earlier is some(date) {
      <a class="button ghost" href="?week={date}"><Icon name={icons.chevron_left}/>"Earlier"</a>
    }
    if week.later is some(date) {
      <a class="button ghost" href="?week={date}">"Later"<Icon name={icons.chevron_right}/></a>
    }
  </header>
}

// Names what's behind an amount that could be added or taken.
fn what_is_open(stakes: [AtStake]) -> Str {
  if stakes.all(it => it.by_recounts == 0) { return "Open claims" }
  if stakes.all(it => it.by_recounts == it.sheep) { return "Open recounts" }
  "Open claims and recounts"
}

fn standing(is_final: Bool) -> Str {
  if is_final { "Signed off" } else { "May still change" }
}
