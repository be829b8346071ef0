// The counts that a claim or a recount would change, before and after. Cards and forms show these.
import ../../share/cards { Shift, Side }
import ./marks { Marks, Scale }
import ./words

// What moving `sheep` would do to the two counts.
pub fn of_claim(claimant: Side, workmate: Side, sheep: Int) -> List<Shift> {
  [Shift { side: claimant, change: sheep }, Shift { side: workmate, change: -sheep }]
}

// Each is drawn against that shearer's usual pace, on one scale.
pub view ShiftDrawing(shifts: List<Shift>) {
  live paces = shifts.filter_map(it => it.side.shearer.usual)
  live scale = Scale.fitting(@paces + shifts.map(it => it.side.count + max(0, it.change)))

  <div class="comparison">
    for i, shift in shifts key i {
      <DrawnShift side={shift.side} change={shift.change} scale={@scale}/>
    }
  </div>
}

// The same in words alone.
pub view ShiftList(shifts: List<Shift>) {
  for i, shift in shifts key i {
    if i > 0 { " " }
    <span class="shift">
      <BeforeAndAfter side={shift.side} change={shift.change}/>
      if i < shifts.size - 1 { "," }
    </span>
  }
}

view BeforeAndAfter(side: Side, change: Int) {
  <span class="whose">"{side.shearer.name}"</span>
  " "
  <span class="from-to">
    <span>"{side.count}"</span>
    " → "
    <span>"{side.count + change}"</span>
  </span>
}

view DrawnShift(side: Side, change: Int, scale: Scale) {
  <div>
    <p>
      <b><BeforeAndAfter side={side} change={change}/></b>
      <small>{words.pace(side.shearer.usual)}</small>
    </p>
    <Marks
      count={side.count}
      losing={max(0, -change)}
      gaining={max(0, change)}
      usual={side.shearer.usual}
      scale={scale}
    />
  </div>
}
