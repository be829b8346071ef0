// An invented gang and a week of its shearing, for trying the app. sample.stet saves them.
import random
import time
import ../share/shed { Flock, Rate }
import ../share/stages { Move }
import ./day { FarmName }
import ./dispute { Party, Reason, Remark, Sheep, Step, Terms }
import ./run { HeadCount, Run }
import ./state { ShearerName }

// `pace` is about how many ewes they shear in a run.
pub table Hand | shown: ShearerName | pace: Int | ewe_rate: Rate {
  mere         | "Mere"             | 56        | 2.45
  tama         | "Tama"             | 51        | 2.40
  col          | "Col"              | 47        | 2.40
  isla         | "Isla"             | 44        | 2.30
  josie        | "Josie"            | 28        | 2.10
}

pub data SampleDay {
  date: time.Date,
  farm: FarmName,
  flock: Flock,
  runs: List<Run>,
  is_signed_off: Bool,
}

const earlier_sheds: List<(Int, FarmName, Flock)> = [
  (7, "Te Awa Downs", :ewes),
  (6, "Te Awa Downs", :ewes),
  (5, "Te Awa Downs", :lambs),
  (3, "Black Rock", :lambs),
  (2, "Black Rock", :hoggets),
  (1, "Glenmore Station", :ewes),
]

// Every day but the last two is signed off.
pub fn week_up_to(today: time.Date, now: Moment) -> List<SampleDay> {
  var days = List<SampleDay>(), dice = random.new(7)
  for (days_ago, farm, flock) in earlier_sheds {
    speed = if flock is :lambs { 130 } else { 100 }
    runs = List.filled_by(4, _ => {
      counts = Hand.all.map(hand => head_count(hand.pace * speed / 100 + dice.below(7) - 3))
      written(counts, now - 24h * days_ago)
    })

    date = today.plus_days(-days_ago) else panic("today is near the server's date")
    days.push(SampleDay { date, farm, flock, runs, is_signed_off: days_ago > 1 })
  }

  runs = todays_runs(now)
  days + [
    SampleDay { date: today, farm: "Glenmore Station", flock: :ewes, runs, is_signed_off: false },
  ]
}

// These have a claim at each stage.
fn todays_runs(now: Moment) -> List<Run> {
  var first = written([55, 49, 48, 45, 27], now - 7h)
  first = asked(
    first,
    :tama,
    :mere,
    2,
    "Mere's pen gate was open, and two of mine ran through.",
    now - 6h,
  )
  first = answered(first, 0, :agree, "I saw them go.", now - 345m)
  first = answered(first, 0, :approve, "", now - 5h)
  first = asked(first, :josie, :isla, 3, "I'm sure that I reached thirty.", now - 6h)
  first = answered(first, 1, :refuse, "Your clicker said 27 at smoko.", now - 330m)

  var second = written([57, 52, 41, 50, 29], now - 270m)
  second =
    asked(second, :col, :isla, 6, "Our count-out pens were mixed when the rail came off.", now - 4h)
  second = answered(second, 0, :agree, "Fair call. I've never done fifty.", now - 200m)

  var third = written([60, 46, 46, 43, 28], now - 90m)
  third =
    asked(third, :tama, :mere, 4, "My chute jammed, so my last four went down Mere's.", now - 40m)
  [first, second, third]
}

fn head_count(count: Int) -> HeadCount { HeadCount.of(count) else panic("it's a likely count") }

fn written(counts: List<HeadCount>, at: Moment) -> Run { Run.write_up(counts, counts.sum(), at) }

fn asked(
  run: Run,
  claimant: Hand,
  workmate: Hand,
  sheep: Sheep,
  reason: Reason,
  at: Moment,
) -> Run {
  run.with_dispute(Terms {
    claimant: Int(claimant),
    workmate: Int(workmate),
    sheep,
    reason,
    made_at: at,
  })
}

fn answered(run: Run, number: Size, move: Move, remark: Remark, at: Moment) -> Run {
  party = match move {
    :agree | :refuse => Party {
      account_id: "",
      stand: run.disputes[number].terms.workmate,
      is_contractor: false,
    }
    else => Party { account_id: "", stand: none, is_contractor: true }
  }

  run.with_step(number, party, [], Step { move, at, remark })
}
