// The contractor's list of shearers.
import ../../src/gang
import ../../src/sign_ins
import ./layout { Field, Shell }
import ./sign_in_lists { Newcomers, SignsInAs }

view GangScreen() at "/gang" in Shell {
  live members = await Server.gang.list()
  live accounts = await Server.sign_ins.list()

  <title>"The gang"</title>
  <h1>"The gang"</h1>
  <ul class="list">
    for member in @members {
      <li><p>{member.name}</p><SignsInAs member={member} accounts={@accounts}/></li>
    }
  </ul>
  <Newcomers accounts={@accounts} gang={@members}/>
  <form
    class="short"
    on.submit={
      _ = await Server.gang.add(form)
      form.reset()
    }
  >
    <Field label="Name" name="name" required autocomplete="off"/>
    <button class="primary">"Add to the gang"</button>
  </form>
}
