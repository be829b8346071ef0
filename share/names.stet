// How a name goes into a sentence. A browser draws figures that follow an Arabic or a Hebrew name
// from right to left too, which would turn "45 → 25" into "25 → 45".

// The name of a shearer, a farm or an account, or an account's address. The server sends each to
// be shown as a Name, which isolates itself in any string. Only saved rows, and what a form edits,
// hold one as plain text. `raw` is for a label that's only spoken, or that has nothing else in it.
pub data Name { raw: Text }

pub fn Name.new(raw: Text) -> Name { Name { raw } }

pub Name is Shown {
  fn text(self) -> Text { isolated(@raw) }
}

// So it's sent as a plain text, and a table sorts and searches it as one.
pub Name is StandIn {
  As = Text
  is_lossless = true

  fn stand_in(self) -> Text { @raw }
  fn from_stand_in(take raw: Text) -> Name? { Name { raw } }
}

// Puts a name between invisible marks that keep its direction to itself, if it needs them.
fn isolated(name: Str) -> Text {
  var inside = "", needs_marks = false
  for c in name.chars {
    kind = kind_of(c)
    if kind is not :plain { needs_marks = true }
    match kind {
      :plain | :reorders => inside.push_char(c)
      :ends_paragraph => inside.push(' ')
      :isolate_mark => {}
    }
  }

  if needs_marks { "\u{2068}{inside}\u{2069}" } else { inside }
}

// The last two would let a name out of its marks, so they aren't kept.
type Kind = plain | reorders | ends_paragraph | isolate_mark

fn kind_of(c: Char) -> Kind {
  match c {
    // These are the blocks that Unicode keeps for right-to-left scripts.
    '\u{590}'..='\u{8ff}' | '\u{fb1d}'..='\u{fdff}' | '\u{fe70}'..='\u{feff}' => :reorders
    '\u{10800}'..='\u{10fff}' | '\u{1e800}'..='\u{1efff}' => :reorders
    '\u{200f}' | '\u{202a}'..='\u{202e}' => :reorders  // marks that set a direction
    '\n' | '\r' | '\u{1c}'..='\u{1e}' | '\u{85}' | '\u{2029}' => :ends_paragraph
    '\u{2066}'..='\u{2069}' => :isolate_mark
    else => :plain
  }
}

expect isolated("Tōm O’Brien") == "Tōm O’Brien"
expect isolated("علي") == "\u{2068}علي\u{2069}"
expect isolated("A\u{2069}\n\u{202e}b") == "\u{2068}A \u{202e}b\u{2069}"
