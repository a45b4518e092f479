// Keeps a name or a title that's written from the right from reordering the words and figures
// around it. A browser would otherwise draw "20 → 15" backwards after a Hebrew word.

// The name as it goes in a sentence, where it runs the way of its first letter. Markup has the view
// `Isolated`, which adds no invisible characters for someone to copy.
pub fn isolated(name: Str) -> Text {
  if not name.chars.any(can_reorder) { return name }
  "\u{2068}{contained(name)}\u{2069}"
}

// A question's title as it goes in a sentence.
pub fn quoted(title: Str) -> Text { "“{isolated(title)}”" }

// The name without anything that would end its isolation too early, or leave it open.
pub fn contained(name: Str) -> Text {
  var kept = ""
  for character in name.chars {
    match character {
      '\u{2066}'..='\u{2069}' => {}
      '\n' | '\r' | '\u{1c}'..='\u{1e}' | '\u{85}' | '\u{2029}' => kept.push(' ')
      else => kept.push_char(character)
    }
  }

  kept
}

// Unicode keeps these blocks for scripts that run from the right, and for controls of direction.
table can_reorder(character: Char) -> Bool {
  '\u{590}'..='\u{8ff}'     => true
  '\u{200f}'                => true
  '\u{202a}'..='\u{202e}'   => true
  '\u{2066}'..='\u{2069}'   => true
  '\u{fb1d}'..='\u{fdff}'   => true
  '\u{fe70}'..='\u{fefe}'   => true
  '\u{10800}'..='\u{10fff}' => true
  '\u{1e800}'..='\u{1efff}' => true
  else                      => false
}

test isolated {
  "Écrit “жук” 熱"           => "Écrit “жук” 熱"
  "חום"                      => "\u{2068}חום\u{2069}"
  "Heat\u{2069}\n\u{202e}up" => "\u{2068}Heat \u{202e}up\u{2069}"
}

test quoted {
  "Engines" => "“Engines”"
  "חום"     => "“\u{2068}חום\u{2069}”"
}
