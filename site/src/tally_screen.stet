// The day's tally, which is the first screen.
import ../../src/account
import ./layout { Shell }

view LatestTally() at "/" in Shell {
  live me = await Server.account.me()

  if @me.is_contractor or @me.is_shearer {
    <p class="empty">"No shearing has been written up yet."</p>
  } else {
    <div class="empty">
      <h1>"Waiting to be let in"</h1>
      <p>
        "Tell the contractor that you've joined. The tally will show here once she lets you in."
      </p>
    </div>
  }
}
