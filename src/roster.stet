// The roster, which says who looks after each node.
import csv
import smtp
import ./events { Event, Node }

// One row of the roster.
pub data Assignment { node: Node, address: smtp.Address }

pub data Technician { address: smtp.Address, nodes: Set<Node> }

pub data RosterError { message: Text }

// Reads CSV that has the columns `node` and `email`. Any mistake refuses the whole roster, since a
// skipped row would quietly leave a node out of someone's digest.
pub fn parse_roster(text: Str) -> List<Assignment> {
  read_rows(text) catch csv.ParseError(e) { fail RosterError { message: "{e}" } }
}

fn read_rows(text: Str) -> List<Assignment> {
  // A `named_reader` would refuse two columns of the same name, even among those that we ignore.
  var rows = csv.reader(text, ','), assignments = List<Assignment>()
  names: List<Text> = if rows.next() { rows.row.map(name => name.trim().lower_ascii()) } else { [] }
  (some(node_at), some(email_at)) = (names.find("node"), names.find("email"))
    else fail RosterError { message: "the first line has to name the columns node and email" }
  if names.count(name => name == "node" or name == "email") > 2 {
    fail RosterError { message: "the first line has to name node and email only once each" }
  }

  while rows.next() {
    if rows.row.all(cell => cell.is_blank()) { continue }
    if rows.row.size != names.size {
      fail RosterError { message: "line {rows.line}: expected {names.size} cells" }
    }

    node = Node.of(rows.row[node_at].trim())
      else fail RosterError { message: "line {rows.line}: expected a node's name, as one word" }
    address = smtp.Address.parse(rows.row[email_at].trim())
      else fail RosterError { message: "line {rows.line}: expected one email address" }
    assignments.push(Assignment { node, address })
  }

  assignments
}

// Addresses that differ only in case belong to one technician, who must get only one mail.
pub fn identity(address: smtp.Address) -> Text { address.as_str().lower_ascii() }

pub proof fn only_case_is_ignored(a: smtp.Address, b: smtp.Address) {
  claim (identity(a) == identity(b)) == a.as_str().equals_no_case_ascii(b.as_str())
}

pub fn is_technician(address: smtp.Address, assignments: [Assignment]) -> Bool {
  assignments.any(row => identity(row.address) == identity(address))
}

// Returns the technicians by their `identity`, in the order that the roster first names them.
pub fn technicians_of(assignments: [Assignment]) -> Map<Text, Technician> {
  claim every id, technician in result { id == identity(technician.address) }
  claim every id, _ in result { assignments.any(row => identity(row.address) == id) }

  // A technician has the nodes that the roster gives them, and no others.
  claim every row in assignments {
    result.get(identity(row.address)) is some(technician) and technician.nodes.has(row.node)
  }

  claim every id, technician in result {
    every node in technician.nodes {
      assignments.any(row => row.node == node and identity(row.address) == id)
    }
  }

  var technicians = Map<Text, Technician>()
  for row in assignments {
    edit technician = technicians.get_or_insert(identity(row.address), Technician {
      address: row.address,
      nodes: Set(),
    })

    technician.nodes.add(row.node)
  }

  technicians
}

// Returns the nodes that any event names, and those of the others, that the roster doesn't.
pub fn unrostered_nodes(events: [Event], others: [Node], assignments: [Assignment]) -> Set<Node> {
  claim every node: Node {
    result.has(node)
      == ((events.any(event => event.node == node) or others.has(node))
        and not assignments.any(row => row.node == node))
  }

  rostered = Set.of(assignments.map(row => row.node))
  var unrostered = Set.of(others.filter(node => not rostered.has(node)))
  for event in events {
    if not rostered.has(event.node) { unrostered.add(event.node) }
  }

  unrostered
}

pub spec fn is_node_rostered(node: Str, rows: [Assignment]) -> Bool {
  any row in rows { row.node == node }
}

pub spec fn is_address_rostered(address: Str, rows: [Assignment]) -> Bool {
  any row in rows { identity(row.address) == address.lower_ascii() }
}
