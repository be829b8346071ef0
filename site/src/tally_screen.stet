// The day's tally, which is the first screen.
import ./layout { Shell }

view LatestTally() at "/" in Shell { <p class="empty">"No shearing has been written up yet."</p> }
