// The day's tally as a newspaper would draw it: a row for each stand, split by run.
import locale
import ../../share/cards { ClaimCard, RecountCard, Shearer }
import ../../share/shed { RunNumber, run_hours, runs_in_a_day }
import ../../src/tally { Cell, Tally }
import ./claim_form { Target, claimable_runs }
import ./figures
import ./marks { Legend, Marks, Scale }
import ./words

pub view Graphic(tally: Tally, on.claim: Target) {
  live scale = Scale.fitting(figures.extents(tally))

  <figure>
    <Legend has_recount={figures.has_open_recount(tally)}/>
    <div class="board" role="table" aria-label="Sheep by stand and run">
      <div class="heads" role="row">
        <div role="columnheader">"Stand"</div>
        for number in 1..=runs_in_a_day {
          <div role="columnheader">"Run {number} " <small>{run_hours(number)}</small></div>
        }
        <div class="total" role="columnheader">"Day"</div>
      </div>
      for shearer in tally.shearers {
        <StandRow tally={tally} shearer={shearer} scale={@scale} on.claim={on.claim(value)}/>
      }
      <FarmerRow tally={tally}/>
    </div>
    <figcaption>
      "Usual pace is the middle count of a shearer's last 20 runs on {tally.flock.name}, before this day."
    </figcaption>
  </figure>
}

view StandRow(tally: Tally, shearer: Shearer, scale: Scale, on.claim: Target) {
  live claimable = if shearer.is_me { [] } else { claimable_runs(tally).map(run => run.number) }

  <div class="stand" role="row">
    <div class="who" role="rowheader">
      <span class="place">"{shearer.stand + 1}"</span>
      <b>
        "{shearer.name}" if shearer.is_me { <i>" (you)"</i> }
      </b>
      <small>{words.pace(shearer.usual)}</small>
    </div>
    for number in 1..=runs_in_a_day {
      cell = figures.run(tally, number)?.cells.get(shearer.stand)
      <div class="run" class.blank={cell is none} role="cell" data-run={number}>
        if cell is some(counted) {
          <RunCell tally={tally} shearer={shearer} number={number} cell={counted} scale={scale}/>
          if @claimable.has(number) and counted.count > counted.losing {
            <button
              class="link"
              aria-label="Claim from {shearer.name.raw} in run {number}"
              on.click={on.claim(Target { run: number, workmate: shearer.stand })}
            >
              "Claim"
            </button>
          }
        }
      </div>
    }
    <div class="total" role="cell">{tally.totals[shearer.stand].with_commas()}</div>
  </div>
}

view RunCell(tally: Tally, shearer: Shearer, number: RunNumber, cell: Cell, scale: Scale) {
  live open = tally.claims.filter(card => card.id.run == number and card.stage.is_open())
  live is_disputed = cell.losing + cell.gaining > 0
  live earlier = figures.earlier_counts(tally, number, shearer.stand, cell.written)

  <p class="count">
    <b>"{cell.count}"</b>
    if cell.count != cell.written { <small>" written as {cell.written}"</small> }
  </p>
  <Marks
    count={cell.count}
    losing={cell.losing}
    gaining={cell.gaining}
    usual={shearer.usual}
    scale={scale}
    has_note={@is_disputed}
  />
  if @is_disputed {
    <div class="notes">
      if figures.open_recount(tally, number) is some(card) {
        <RecountNote card={card} stand={shearer.stand}/>
      }
      for card in @open { <Note card={card} stand={shearer.stand}/> }
    </div>
  }
  if not @earlier.is_empty() {
    <small class="earlier">
      "{locale.list(@earlier.map(count => "{count}"))} before rubbing out"
    </small>
  }
}

view Note(card: ClaimCard, stand: Int) {
  if card.workmate.shearer.stand == stand {
    <a href="#{card.id.anchor()}">
      "{card.claimant.shearer.name} claims {card.sheep}. "
      <b>{words.next_on_claim(card)}</b>
    </a>
  } else if card.claimant.shearer.stand == stand {
    <a href="#{card.id.anchor()}">"Asks {card.workmate.shearer.name} for {card.sheep}."</a>
  }
}

// Who must answer is noted beside each loss, or beside each gain if there are none.
view RecountNote(card: RecountCard, stand: Int) {
  change = card.shifts.first_where(it => it.side.shearer.stand == stand)?.change else return

  <a href="#{card.id.anchor()}">
    "Recount {if change < 0 { "takes" } else { "adds" }} {change.abs()}."
    if change < 0 or card.shifts.all(it => it.change > 0) {
      " "
      <b>{words.next_on_recount(card)}</b>
    }
  </a>
}

view FarmerRow(tally: Tally) {
  <div class="farmer" role="row">
    <div class="who" role="rowheader"><b>"Farmer's count"</b></div>
    for number in 1..=runs_in_a_day {
      <div class="run" role="cell" data-run={number}>
        if figures.run(tally, number) is some(run) {
          <b>{run.farmer_count.with_commas()}</b>
          if run.farmer_count != run.farmer_written {
            <small>" written as {run.farmer_written.with_commas()}"</small>
          }
          if figures.open_recount(tally, number) is some(card) {
            <div class="notes">
              <a href="#{card.id.anchor()}">
                "Recount proposes {card.farmer_after.with_commas()}."
              </a>
            </div>
          }
        } else {
          <small>"Not counted"</small>
        }
      </div>
    }
    <div class="total" role="cell">{figures.farmer_total(tally).with_commas()}</div>
  </div>
}
