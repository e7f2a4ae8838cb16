// Returns each row's cells in the layout's order, joined by bars.
fn read_all(layout: Layout, text: Str) -> List<Text> {
  var reader = Reader(layout), file = Table { layout }, rows = List<Text>(), rest = text
  width = layout.columns.split(',').count()
  while not rest.is_empty() {
    size = if rest.find('\n') is some(at) { at + 1 } else { rest.size }
    reader.add_line(rest[..size], cells => {
      file.add(cells, row => {
        rows.push(List.filled_by(width, column => Text(row.cell(column))).join("|"))
      })
    })

    rest = rest[size..]
  }

  reader.finish()
  rows
}

fn refusal(layout: Layout, text: Str) -> Text {
  _ = read_all(layout, text) catch e { return e.message }
  "accepted"
}

test "columns are found by name, in a file as a spreadsheet saves it" {
  text = "\u{feff}Curve,note,Arm, Joint\r\nsteel,\"two\r\nlines\",A, elbow\r\n,,,\r\n\r\n\"a,b\",,B,wrist"
  expect read_all(:joints, text) == ["A|elbow|steel", "B|wrist|a,b"]
}

test "a log may be empty" { expect read_all(:log, "").is_empty() }

test "a table needs its header" {
  expect refusal(:joints, each("", "A,elbow,steel\n", "arm,joint\n"))
    == "expected a header with the columns arm,joint,curve"
  expect refusal(:joints, "arm,joint,curve,arm\n") == "the header has two columns named arm"
}

test "damaged rows are refused" {
  expect refusal(:joints, "arm,joint,curve\nA,elbow\n") == "expected 3 cells, but found 2"
  expect refusal(:joints, "arm,joint,curve\nA,elbow,1,5\n") == "expected 3 cells, but found 4"
  expect refusal(:joints, "arm,joint,curve\nA,\"elbow,steel\n") == "a quote isn't closed"
  expect refusal(:joints, "arm,joint,curve\nA,\"el\"bow,steel\n")
    == "there's text after a cell's closing quote"
  expect refusal(:log, "2026-01-05T08:00:00Z,A,elbow,12")
    == "the line has no ending, so the log may have been cut short"
}
