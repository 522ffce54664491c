import armstrong { Design, Field }
import ./model { field, rule }

fn closed(name: Str, sample_count: Size) -> Field {
  Field { ..field(name, sample_count), is_closed: true }
}

test "a field is open unless it's marked" {
  fields = [closed("is_morning", 2), field("room", 2), closed("is_lab", 2)]
  expect Design.new(fields, []).closed == ["is_morning", "is_lab"]
  expect Design.new([field("room", 2)], []).closed.is_empty()
}

test "a closed field can be given a placeholder, and stays closed" {
  var design = Design.new([closed("is_lab", 2), field("has_sink", 2)], [])
  design.add_samples("is_lab", ["maybe"])
  design.adopt(rule("is_lab", "has_sink"))
  expect design.rows.any(row => row[0] == "maybe") and design.closed == ["is_lab"]
}
