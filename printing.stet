// Prints the table in columns, with each row's position before it.
part of armstrong

Design is Shown {
  fn text(self) -> Text {
    is_quoted = List.filled_by(@names.size, field => need_quotes(@rows.map(row => row[field])))
    var lines: List<List<Text>> = [["#"] + @names]
    for at, row in @rows {
      cells = List.filled_by(row.size, field => if is_quoted[field] {
        quoted(row[field])
      } else {
        row[field]
      })

      lines.push(["{at}"] + cells)
    }

    unicode.format_table(lines, [:right])
  }
}
