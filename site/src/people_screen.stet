// The contractor's list of accounts. For anyone else the query is refused, and they get the error
// page.
import widgets/dialog
import ../../src/people { Person }
import ../../src/roles { Role }
import ./layout { Field, Shell }

view PeopleScreen() at "/people" in Shell {
  live everyone = await Server.people.list()

  <title>"Accounts"</title>
  <h1>"Accounts"</h1>
  <ul class="list">
    for person in @everyone { <PersonRow person={person}/> }
  </ul>
  <h2>"Invite someone"</h2>
  <form
    class="short"
    on.submit={
      await Server.people.invite(form)
      form.reset()
    }
  >
    <Field label="Their name" name="name" required autocomplete="off"/>
    <Field label="Their email" name="email" type="email" required autocomplete="off"/>
    <label>
      "Their role"
      <select name="role">
        for role in Role.all key role {
          <option value={role}>{role.name}</option>
        }
      </select>
    </label>
    <p class="muted">"A contractor sees everyone's pay, and can demote or disable you."</p>
    <button class="primary">"Invite"</button>
  </form>
}

view PersonRow(person: Person) {
  <li tabindex="-1">
    <div>
      "{person.name} ({person.email})"
      <small>
        {person.role.name}
        if person.is_invited { ", invited" }
        if person.is_disabled { ", disabled" }
      </small>
    </div>
    if person.may_change {
      for role in Role.all.filter(it => it != person.role) key role {
        <button
          aria-label="Make {person.email.raw} {role.name}"
          on.click={await give_role(person, role)}
        >
          "Make {role.name}"
        </button>
      }
      verb = if person.is_disabled { "Enable" } else { "Disable" }
      <button
        aria-label="{verb} {person.email.raw}"
        on.click={await Server.people.set_disabled(person.id, not person.is_disabled)}
      >
        {verb}
      </button>
      if person.is_invited {
        <button
          aria-label="Delete {person.email.raw}"
          on.click={await Server.people.withdraw(person.id)}
        >
          "Delete"
        </button>
      }
    }
  </li>
}

// Pay that has been seen can't be unseen, so a promotion is asked about first.
fn give_role(person: Person, role: Role) {
  question = "Make {person.name} a contractor?"
  detail = "They'll see everyone's pay, and can give the final word on claims."
  if role is :contractor and not await dialog.confirm(question, detail, accept: "Promote") {
    return
  }

  await Server.people.set_role(person.id, role)
}
