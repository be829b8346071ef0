// What's shown before there's any shearing, and the way in and out of the sample.
import router
import widgets/dialog
import ../../src/sample
import ./day_forms { StartDayButton, today }
import ./marks { Flourish }

pub view NoDaysYet(is_contractor: Bool) {
  <div class="welcome">
    <Flourish/>
    <h1>"The tally book is empty"</h1>
    if is_contractor {
      <p>
        "Add your shearers and their rates, and then start a day. Or look around with an invented gang first."
      </p>
      <div class="row">
        <a class="button" href="/gang">"Add your gang"</a>
        <StartDayButton/>
        <button on.click={await Server.sample.load(today())}>"Load the sample"</button>
      </div>
    } else {
      <p>"The tally will show here once the contractor starts a day."</p>
    }
  </div>
}

pub view SampleNotice(is_contractor: Bool) {
  action clear() {
    skip if running

    detail = "The sample's days go, with any counts, claims and recounts that were added to them, and so do its shearers."
    if await dialog.confirm("Clear the sample?", detail, accept: "Clear it", is_destructive: true) {
      await Server.sample.clear()
      router.push("/")
    }
  }

  <p class="muted">
    "This day is part of the sample. "
    if is_contractor {
      "Its pay is left out of the wages once you start a day of your own. "
      "To try it as a shearer, create a second account, and let that in under Gang. "
      <button class="link" on.click={clear()}>"Clear the sample"</button>
    }
  </p>
}
