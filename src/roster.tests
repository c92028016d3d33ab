import ./samples { events_of }

fn technicians_in(roster: Str) -> List<Text> {
  technicians_of(parse_roster(roster)).map((_, technician) => {
    "{technician.address.as_str()} {technician.nodes.keys().join(" ")}"
  })
}

test "a technician may have several nodes, and a node several technicians" {
  expect technicians_in("node,email\nN1,ann@x.example\nN1,bo@x.example\nN2,ann@x.example\n")
    == ["ann@x.example N1 N2", "bo@x.example N1"]
}

test "a repeated row, or an address in another case, adds no technician" {
  expect technicians_in("node,email\nN1,Ann@x.example\nN1,Ann@x.example\nN2,ann@X.EXAMPLE\n")
    == ["Ann@x.example N1 N2"]
}

test "a spreadsheet's roster is read" {
  expect technicians_in(
    "\u{feff}Name, Email ,Node\r\n\"Lee, Ann\", ann@x.example , N1\r\n,,\r\n \r\n"
  ) == ["ann@x.example N1"]
}

test "other columns may share a name" {
  expect technicians_in("Phone,node,Phone,email\n555-0100,N1,555-0101,ann@x.example\n")
    == ["ann@x.example N1"]
}

table Heading | text: Str {
  phone       | "phone"
  padded      | " Phone "
  nodes       | "nodes"
  unnamed     | ""
}

data Column { heading: Heading, cell: Text, place: u8 }

test "other columns change nothing, wherever they are and whatever they hold" (
  others: List<Column>,
) {
  var header: List<Text> = ["node", "email"], row: List<Text> = ["N1", "ann@x.example"]
  for column in others {
    at = column.place % (header.size + 1)
    header.insert(at, column.heading.text)
    row.insert(at, column.cell)
  }

  var writer = csv.Writer.for_programs(',')
  writer.write_row(header)
  writer.write_row(row)
  expect technicians_in(writer.take_text()) == ["ann@x.example N1"]
}

test "a roster that has two columns for its nodes or its addresses is refused" {
  name = each("node", "email", " Email")
  expect parse_roster("node,email,{name}\nN1,ann@x.example,x\n") fails RosterError { .. }
}

test "a roster without its header is refused" {
  expect parse_roster(each("", "N1,ann@x.example\n", "node,name\n")) fails RosterError {
    message: "the first line has to name the columns node and email",
  }
}

test "a cell that isn't one address is refused" {
  email = each("", "ann", "ann@x.example bo@x.example", "\"ann@x.example\nBcc: bo@x.example\"")
  expect parse_roster("node,email\nN1,ann@x.example\nN2,{email}\n") fails RosterError {
    message: "line 3: expected one email address",
  }
}

test "a name that no log could hold is refused" {
  expect parse_roster("node,email\n{each("", "N1 N2")},ann@x.example\n") fails RosterError {
    message: "line 2: expected a node's name, as one word",
  }
}

test "a row with too few or too many cells is refused" {
  row = each("N1", "N1,ann@x.example,bo@x.example")
  expect parse_roster("node,email\n{row}\n") fails RosterError { .. }
}

test "a node is unrostered even if its modems are healthy, or have moved away" {
  events = events_of(["08:00 N2 a 7/8 status", "09:00 N1 a 7/8 status", "08:00 N3 b 8/8 status"])
  roster = parse_roster("node,email\nN1,ann@x.example\nN4,bo@x.example\n")
  expect unrostered_nodes(events, [], roster) == Set.of(["N2", "N3"])
}
