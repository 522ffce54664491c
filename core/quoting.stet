// Values are compared exactly, but the designer judges them by eye. Where two that differ would
// look the same in print, or one has a control character, they're quoted and spelled out.
import unicode

// Whether the values of a column or a pair could mislead, if they were printed as they are.
pub fn need_quotes(values: [Text]) -> Bool {
  values.any(value => value.chars.any(c => is_control(c))) or has_lookalikes(values)
}

// The direction marks are let off, since they're common in ordinary Hebrew and Arabic text.
fn is_control(c: Char) -> Bool {
  c.is_unsafe_to_print() and c is not '\u{61c}' | '\u{200e}' | '\u{200f}'
}

fn has_lookalikes(values: [Text]) -> Bool {
  Set.of(values.map(value => look_of(value))).size < Set.of(values).size
}

// Leaves out what can't be seen, and turns each run of blanks or controls into one space.
fn look_of(value: Str) -> Text {
  var visible = ""
  for c in value.chars {
    if unicode.is_default_ignorable(c) { continue }

    // U+FFFD stands for a character that was lost, so it tells no more than a blank.
    visible.push_char(if unicode.is_printable(c) and c != '\u{fffd}' { c } else { ' ' })
  }

  unicode.nfc(visible).words().list().join(" ")
}

// Writes a value in quotes, with an escape for each character that couldn't be made out.
pub fn quoted(value: Str) -> Text {
  // An accent can be written in two ways that look the same, so the unusual one is spelled out.
  is_usual = unicode.nfc(value) == value
  var text = "\""
  for c in value.chars {
    is_clear = unicode.is_printable(c) and not unicode.is_default_ignorable(c) and is_usual
    match c {
      '"' | '\\' => text.add("\\{c}")
      else => text.add(if is_clear or c is ' '..='~' { "{c}" } else { escape(c) })
    }
  }

  text + "\""
}

// Fields' names aren't quoted, so a sentence that has any goes through this.
pub fn with_controls_escaped(sentence: Str) -> Text {
  var text = ""
  for c in sentence.chars {
    if is_control(c) { text.add(escape(c)) } else { text.push_char(c) }
  }

  text
}

fn escape(c: Char) -> Text { "\\u\{{Int(c).hex(1)}}" }
