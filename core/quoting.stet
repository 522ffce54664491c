// Values are compared exactly, but the designer judges them by eye. Where two that differ would
// look the same in print, they're quoted and spelled out.
import unicode

pub fn has_lookalikes(values: [Text]) -> Bool {
  Set.of(values.map(value => look_of(value))).size < Set.of(values).size
}

// Leaves out what can't be seen, and turns each run of blanks or controls into one space.
fn look_of(value: Str) -> Text {
  var visible = ""
  for c in value.chars {
    if unicode.is_default_ignorable(c) { continue }

    // A table prints each control character as U+FFFD.
    visible.push_char(if unicode.is_printable(c) and c != '\u{fffd}' { c } else { ' ' })
  }

  unicode.nfc(visible).words().list().join(" ")
}

// Writes a value in quotes, with an escape for each character that couldn't be made out.
pub fn quoted(value: Str) -> Text {
  // An accent can be written in two ways that look the same, so the unusual one is spelled out.
  is_usual = unicode.nfc(value) == value
  var text = "\""
  for c in value.chars {
    is_clear = unicode.is_printable(c) and not unicode.is_default_ignorable(c) and is_usual
    match c {
      '"' | '\\' => text.add("\\{c}")
      else => text.add(if is_clear or c is ' '..='~' { "{c}" } else { "\\u\{{Int(c).hex(1)}}" })
    }
  }

  text + "\""
}
