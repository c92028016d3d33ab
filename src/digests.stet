// Decides who gets a digest, and what's in it.
import smtp
import ./events { Node }
import ./nodes { NodeReport, report_on }
import ./roster { Assignment, Technician, identity, technicians_of }

pub data Section { node: Node, report: NodeReport }
pub data Digest { to: smtp.Address, sections: List<Section> }

// Returns one digest for each technician, even one with nothing to fix, so that a missing mail
// always means that something went wrong.
pub fn plan_digests(assignments: [Assignment], reports: Map<Node, NodeReport>) -> List<Digest> {
  // Nobody gets two.
  claim has_distinct_recipients(result)

  // Nobody outside the roster gets one.
  claim every digest in result {
    assignments.any(row => identity(row.address) == identity(digest.to))
  }

  // Nobody misses one of their nodes.
  claim every row in assignments {
    any digest in result {
      identity(digest.to) == identity(row.address)
        and any section in digest.sections { section.node == row.node }
    }
  }

  // Nobody sees a node that isn't theirs, or another node's modems under its name.
  claim every digest in result {
    every section in digest.sections {
      assignments.any(
        row => row.node == section.node and identity(row.address) == identity(digest.to)
      ) and identical(section.report, report_on(reports, section.node))
    }
  }

  technicians_of(assignments).map((_, technician) => digest_for(technician, reports))
}

pub spec fn has_distinct_recipients(digests: [Digest]) -> Bool {
  every i in 0..digests.size {
    every j in 0..i { identity(digests[j].to) != identity(digests[i].to) }
  }
}

fn digest_for(technician: Technician, reports: Map<Node, NodeReport>) -> Digest {
  sections = technician.nodes.map(node => Section { node, report: report_on(reports, node) })
  Digest { to: technician.address, sections }
}
