// The drawing of one stand's run. Each sheep is a mark, and the marks fill short columns from the
// left, so that a count reads as a bar. The shearer's usual pace is a shaded bar behind it.

// The size of one mark's place.
const width = 16
const height = 13

// Drawings that share a scale can be compared by eye.
pub data Scale { columns: Int, depth: Int } where depth >= 1

pub fn Scale.fitting(counts: [Int]) -> Scale {
  largest = counts.max() else 0
  depth = if largest <= 100 { 5 } else { 10 }
  Scale { columns: max(12, largest.ceil_div(depth)), depth }
}

fn Scale.left(self, place: Int) -> Int { place / @depth * width }
fn Scale.top(self, place: Int) -> Int { place % @depth * height }

// The shape that covers the first `count` places: some full columns, and then part of one.
fn Scale.outline(self, count: Int) -> Text {
  (edge, step) = (@left(count), @top(count))
  "M0 0H{edge + width}V{step}H{edge}V{@depth * height}H0Z"
}

// The last `losing` of the count are in dispute, and `gaining` hollow ones follow them. With
// `has_note`, a hairline leads from those down to whatever is drawn underneath.
pub view Marks(
  count: Int,
  losing: Int,
  gaining: Int,
  usual: Int?,
  scale: Scale,
  has_note: Bool = false,
) {
  live bottom = scale.depth * height + if has_note { 6 } else { 0 }

  <svg class="marks" viewBox="0 0 {scale.columns * width} {@bottom}" aria-hidden="true">
    if usual is some(pace) { <path class="pace" d={scale.outline(pace)}/> }
    for place in 0..count + gaining {
      <use
        href="#sheep"
        x={scale.left(place)}
        y={scale.top(place)}
        class={
          if place >= count {
            "sought"
          } else if place >= count - losing {
            "disputed"
          } else {
            "counted"
          }
        }
      />
    }
    if has_note {
      last = count + gaining - 1
      <path class="leader" d="M{scale.left(last) + 7} {scale.top(last) + height - 2}V{@bottom}"/>
    }
  </svg>
}

// A run that's only for show.
pub view Flourish() {
  <div class="flourish">
    <Marks count={54} losing={4} gaining={0} usual={50} scale={Scale.fitting([])}/>
  </div>
}

// Says what the marks mean.
pub view Legend(has_recount: Bool) {
  <ul class="legend">
    <li><Sheep class="counted"/>"One sheep"</li>
    <li>
      <Sheep class="disputed"/>
      if has_recount { "Claimed, or taken by a recount" } else { "Claimed by a workmate" }
    </li>
    <li><Sheep class="sought"/>"Where it would go"</li>
    <li><span class="swatch"></span>"Usual pace for a run"</li>
  </ul>
}

pub view Sheep(...svg) {
  <svg viewBox="0 0 16 13" width="20" aria-hidden="true" ...><use href="#sheep"/></svg>
}

// Every mark refers to this, so the page draws it once.
pub view SheepShape() {
  <svg class="sr-only" aria-hidden="true">
    <defs>
      <g id="sheep">
        <path d="M4 8h1v3.8H4zM8.4 8h1v3.8h-1z" fill="currentColor" stroke="none"/>
        <path d="M11.0 6.3A1.7 1.7 0 0 1 9.4 8.0A1.7 1.7 0 0 1 6.4 8.6A1.7 1.7 0 0 1 3.6 7.9A1.7 1.7 0 0 1 2.1 6.1A1.7 1.7 0 0 1 2.8 4.2A1.7 1.7 0 0 1 5.2 2.9A1.7 1.7 0 0 1 8.3 3.0A1.7 1.7 0 0 1 10.6 4.3A1.7 1.7 0 0 1 11.0 6.3Z"/>
        <path
          d="M9 3.2L11.2 2C13 1.7 14.8 4.5 14.5 5.7C14 7 10.6 6.6 10.3 4.1Z"
          fill="currentColor"
          stroke="none"
        />
      </g>
    </defs>
  </svg>
}

test "a scale has room for the largest count" {
  expect Scale.fitting([]) == Scale { columns: 12, depth: 5 }
  expect Scale.fitting([61, 3]) == Scale { columns: 13, depth: 5 }
  expect Scale.fitting([181]) == Scale { columns: 19, depth: 10 }
}
