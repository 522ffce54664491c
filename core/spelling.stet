// Puts one spelling in place of another, in one field's values.
import ./rule { Pair }

pub data Correction { field: Size, wrong: Text, right: Text }

pub fn Correction.of_value(self, value: Text) -> Text {
  if value == @wrong { @right } else { value }
}

pub fn Correction.of_row(self, row: [Text]) -> List<Text> {
  List.filled_by(row.size, at => if at == @field { @of_value(row[at]) } else { row[at] })
}

pub fn Correction.of_pair(self, pair: Pair) -> Pair {
  Pair { first: @of_row(pair.first), second: @of_row(pair.second) }
}

// Whether one row has each spelling, so that they would come to agree in the field.
pub fn Correction.joins(self, a: [Text], b: [Text]) -> Bool {
  proved require @field < a.size and @field < b.size

  (a[@field] == @wrong and b[@field] == @right) or (a[@field] == @right and b[@field] == @wrong)
}
