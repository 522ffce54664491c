// Values are compared exactly, but the designer judges them by eye. Where two that differ would
// look the same in print, or one has a control character, they're quoted and spelled out.
import unicode

// Whether the values of a column or a pair could mislead, if they were printed as they are.
pub fn need_quotes(values: [Text]) -> Bool {
  values.any(value => value.chars.any(c => is_control(c))) or has_lookalikes(values)
}

// The direction marks are let off, since they're common in ordinary Hebrew and Arabic text.
fn is_control(c: Char) -> Bool {
  c.is_unsafe_to_print() and c is not '\u{61c}' | '\u{200e}' | '\u{200f}'
}

fn has_lookalikes(values: [Text]) -> Bool {
  Set.of(values.map(value => look_of(value))).size < Set.of(values).size
}

// Leaves out what can't be seen, and turns each run of blanks or controls into one space.
fn look_of(value: Str) -> Text {
  var visible = ""
  for c in value.chars {
    if unicode.is_default_ignorable(c) { continue }

    // U+FFFD stands for a character that was lost, so it tells no more than a blank.
    visible.push_char(if c == '\u{fffd}' { ' ' } else { taken_for(c) })
  }

  unicode.nfc(visible).words().list().join(" ")
}

// Returns the character that a reader would think that this one is.
fn taken_for(c: Char) -> Char {
  match c {
    '\u{2010}'..='\u{2015}' | '\u{2212}' => '-'
    '\u{2800}' => ' '
    else => if unicode.is_printable(c) { c } else { ' ' }
  }
}

// Writes a value in quotes, with an escape for each character that couldn't be made out.
pub fn quoted(value: Str) -> Text {
  // An accent can be written in two ways that look the same, so the unusual one is spelled out.
  is_usual = unicode.nfc(value) == value
  var text = "\""
  for c in value.chars {
    is_clear = taken_for(c) == c and not unicode.is_default_ignorable(c) and is_usual
    match c {
      '"' | '\\' => text.add("\\{c}")
      else => text.add(if is_clear or c is ' '..='~' { "{c}" } else { escape(c) })
    }
  }

  text + "\""
}

// Fields' names aren't quoted, so a sentence that has any goes through this.
pub fn with_controls_escaped(sentence: Str) -> Text {
  var text = ""
  for c in sentence.chars {
    if is_control(c) { text.add(escape(c)) } else { text.push_char(c) }
  }

  text
}

fn escape(c: Char) -> Text { "\\u\{{Int(c).hex(1)}}" }
