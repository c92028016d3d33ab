// Decides what's in the supervisor's summary of the plant.
import smtp
import ./digests { Section }
import ./events { Node }
import ./nodes { NodeReport, nodes_with_reduced, report_on }
import ./roster { Assignment }

pub data Entry { section: Section, is_rostered: Bool }
pub data Summary { to: smtp.Address, entries: List<Entry> }

// Returns an entry for each node that has a reduced modem, with the worst first.
pub fn plan_summary(
  to: smtp.Address,
  assignments: [Assignment],
  reports: Map<Node, NodeReport>,
) -> Summary {
  claim result.to == to

  // No node with a reduced modem is missed, and no other is shown.
  claim every node: Node {
    (any entry in result.entries { entry.section.node == node })
      == not report_on(reports, node).reduced.is_empty()
  }

  // A node has the report that `plan_digests` gives it, and is marked only if no row names it.
  claim every entry in result.entries {
    identical(entry.section.report, report_on(reports, entry.section.node))
      and entry.is_rostered == assignments.any(row => row.node == entry.section.node)
  }

  // The order is strict, so no node is shown or added to the total twice.
  claim every i in 0..result.entries.size {
    every j in 0..i {
      comes_before(result.entries[j].section, result.entries[i].section)
    }
  }

  rostered = Set.of(assignments.map(row => row.node))
  entries = nodes_with_reduced(reports).map(node => Entry {
    section: Section { node, report: report_on(reports, node) },
    is_rostered: rostered.has(node),
  })

  prove entries.all_distinct(entry => entry.section.node)
  ranked = entries.sorted_by(entry => (-entry.reduced_count(), entry.section.node[..]))
  Summary { to, entries: ranked }
}

spec fn comes_before(first: Section, second: Section) -> Bool {
  first.report.reduced.size > second.report.reduced.size
    or (first.report.reduced.size == second.report.reduced.size and first.node < second.node)
}

pub fn Entry.reduced_count(self) -> Size { @section.report.reduced.size }
