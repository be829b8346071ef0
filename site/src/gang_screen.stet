// The contractor's list of shearers.
import ../../src/gang
import ./layout { Field, Shell }

view GangScreen() at "/gang" in Shell {
  live members = await Server.gang.list()

  <title>"The gang"</title>
  <h1>"The gang"</h1>
  <ul class="list">
    for member in @members { <li>{member.name}</li> }
  </ul>
  <form
    class="short"
    on.submit={
      _ = await Server.gang.add(form)
      form.reset()
    }
  >
    <Field label="Name" name="name" required autocomplete="off"/>
    <button class="primary">"Add to the gang"</button>
  </form>
}
