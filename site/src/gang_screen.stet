// The contractor's list of shearers, with their rates and their accounts.
import editing { Draft }
import extra/data_table
import widgets/dialog
import ../../share/shed { Rate }
import ../../src/gang { Details, GangMember }
import ../../src/sign_ins
import ./layout { Field, FormButtons, Shell }
import ./sign_in_lists { Newcomers, SignsInAs }
import ./words { dollars }

view GangScreen() at "/gang" in Shell {
  live members = await Server.gang.list()
  live accounts = await Server.sign_ins.list()
  var is_adding = false
  var editing_id: Text? = none

  live columns = [
    data_table.column("name", "Shearer"),
    data_table.column("ewes", "Ewes"),
    data_table.column("hoggets", "Hoggets"),
    data_table.column("lambs", "Lambs"),
    data_table.column("account", "Signs in as", width: 320, cell_class: "wrap", has_data: false),
    data_table.actions_column("Edit", width: 72),
  ]
  live table = data_table.table(@members, member => member.id, @columns, is_paged: false)

  <title>"The gang"</title>
  <header>
    <hgroup>
      <h1>"The gang"</h1>
      <p>"Rates are per head. Each shearer sees only their own."</p>
    </hgroup>
    <a class="button ghost" href="/people">"Accounts"</a>
    <button class="primary" on.click={@is_adding = true}>"Add a shearer"</button>
  </header>
  <Newcomers accounts={@accounts} gang={@members}/>
  <data_table.Table table={@table} label="The gang" empty="There's nobody in the gang yet.">
    view cell(member, field) {
      GangMember { name, ewes, hoggets, lambs, has_left, .. } = member
      match field {
        "name" => if has_left {
          <span class="muted">"{name} (has left)"</span>
        } else {
          "{name}"
        }
        "ewes" => "{dollars(ewes)}"
        "hoggets" => "{dollars(hoggets)}"
        "lambs" => "{dollars(lambs)}"
        "account" => <SignsInAs member={member} accounts={@accounts}/>
        else => <button
          class="small"
          aria-label="Edit {name.raw}"
          on.click={@editing_id = member.id}
        >
          "Edit"
        </button>
      }
    }
  </data_table.Table>

  if @is_adding { <NewShearer on.close={@is_adding = false}/> }
  if @members.first_where(member => @editing_id == member.id) is some(member) {
    <ShearerEditor member={member} on.close={@editing_id = none}/>
  }
}

view NewShearer(on.close) {
  var draft = Draft<Details>.blank()

  <dialog.Dialog aria-label="A new shearer" on.close={on.close()}>
    <h2>"A new shearer"</h2>
    <form
      edits={edit @draft}
      key={1}
      on.submit={
        _ = await Server.gang.add(form)
        await on.close()
      }
    >
      <ShearerFields details={edit @draft}/>
      <FormButtons label="Save" on.cancel={on.close()}/>
    </form>
  </dialog.Dialog>
}

fn details_of(member: GangMember) -> Details {
  GangMember { name, ewes, hoggets, lambs, has_left, .. } = member
  Details { name: name.raw, ewes, hoggets, lambs, has_left }
}

view ShearerEditor(member: GangMember, on.close) {
  var draft = Draft.of(details_of(member))

  <dialog.Dialog aria-label="Edit a shearer" on.close={on.close()}>
    <h2>"{member.name}"</h2>
    <form
      edits={edit @draft}
      key={member.id}
      on.submit={
        await Server.gang.update(member.id, form)
        await on.close()
      }
    >
      <ShearerFields details={edit @draft}/>
      <p class="muted">"A new rate applies to every day that hasn't been signed off."</p>
      <label><input type="checkbox" checked={edit @draft.has_left}/> "Has left the gang"</label>
      <FormButtons label="Save" on.cancel={on.close()}/>
    </form>
  </dialog.Dialog>
}

view ShearerFields(edit details: Draft<Details>) {
  <Field label="Name" value={edit @details.name} required autocomplete="off"/>
  <div class="fields">
    <RateField label="Per ewe" rate={edit @details.ewes}/>
    <RateField label="Per hogget" rate={edit @details.hoggets}/>
    <RateField label="Per lamb" rate={edit @details.lambs}/>
  </div>
}

view RateField(label: Str, edit rate: Draft<Rate>) {
  <Field label={label} value={edit @rate} inputmode="decimal" required data-never-store=""/>
}
