// The parts of the gang's screen that say which account is which shearer.
import calls { Seen }
import widgets/dialog
import ../../src/gang { GangMember }
import ../../src/sign_ins { SignIn }

pub view Newcomers(accounts: List<SignIn>, gang: List<GangMember>) {
  live waiting = accounts.filter(it => it.shearer_id is none)
  live unclaimed = gang.filter(member => not accounts.any(it => it.shearer_id == member.id))

  if not @waiting.is_empty() {
    <div class="card stack">
      <hgroup>
        <h2>"Waiting to be let in"</h2>
        <p>
          "Check the address first. They'll see that shearer's pay, and answer claims for them."
        </p>
      </hgroup>
      <ul class="list">
        for newcomer in @waiting { <Newcomer newcomer={newcomer} choices={@unclaimed}/> }
      </ul>
    </div>
  }
}

view Newcomer(newcomer: SignIn, choices: List<GangMember>) {
  <li>
    <div>"{newcomer.name}" <small>"{newcomer.email}"</small></div>
    <form class="row let-in" on.submit={await Server.sign_ins.let_in(newcomer.account_id, form)}>
      <select name="shearer_id" aria-label="Who is {newcomer.email.raw}?" required>
        <option value="">"Which shearer?"</option>
        for member in choices { <option value={member.id}>{member.name.raw}</option> }
      </select>
      <button aria-label="Let {newcomer.email.raw} in">"Let in"</button>
    </form>
  </li>
}

// The account that a shearer signs in with, if they have one.
pub view SignsInAs(member: GangMember, accounts: List<SignIn>) {
  if accounts.first_where(it => it.shearer_id == member.id) is some(account) {
    "{account.email} "
    <button
      class="link muted"
      aria-label="Shut out {account.email.raw}"
      on.click={
        question = "Stop {account.email} signing in as {member.name}?"
        if await dialog.confirm(question, accept: "Shut out", is_destructive: true) {
          // allow(unchecked-edit): The question has just named this account and this shearer.
          await Server.sign_ins.shut_out(account.account_id, Seen.of(account.shearer_id))
        }
      }
    >
      "Not them?"
    </button>
  } else {
    <span class="muted">"No account yet"</span>
  }
}
