// Decides what's in the supervisor's summary of the plant.
import smtp
import ./digests { Section }
import ./events { Node }
import ./nodes { NodeReport, nodes_with_reduced, report_on }
import ./roster { Assignment }

pub data Entry { section: Section, is_rostered: Bool }
pub data Summary { to: smtp.Address, entries: List<Entry> }

// Returns an entry for each node that has a reduced modem, with the worst first.
pub fn plan_summary(
  to: smtp.Address,
  assignments: [Assignment],
  reports: Map<Node, NodeReport>,
) -> Summary {
  rostered = Set.of(assignments.map(row => row.node))
  entries = nodes_with_reduced(reports).map(node => Entry {
    section: Section { node, report: report_on(reports, node) },
    is_rostered: rostered.has(node),
  })

  Summary {
    to,
    entries: entries.sorted_by(entry => (-entry.reduced_count(), entry.section.node[..])),
  }
}

pub fn Entry.reduced_count(self) -> Size { @section.report.reduced.size }
