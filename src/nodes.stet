// Sorts the modems into their nodes, and decides which of them are listed.
import ./events { Event, Node }
import ./modems { Modem, Modems, is_keyed_by_mac, is_last_known, replay, service_after }

pub data NodeReport {
  // The modems to list.
  reduced: List<Modem> = [],
  offline_count: Size = 0,
  // Those of the offline ones whose last event is more than 30 days old.
  unseen_count: Size = 0,
  // All of the node's modems that are in the logs or remembered, whatever their service.
  modem_count: Size = 0,
}

// Every modem that's known, and a report for each node that has one.
pub data Plant { modems: List<Modem>, reports: Map<Node, NodeReport> }

// A modem is on the node of its latest event.
pub fn report_events(
  take events: List<Event>,
  now: Moment,
  take remembered: Modems = Map(),
) -> Plant {
  proved require is_keyed_by_mac(remembered)

  // Nobody is sent to a modem because of a reading that's out of date, or on another node.
  claim every node: Node {
    every modem in report_on(result.reports, node).reduced {
      is_last_known(modem.last, old events, old remembered)
        and modem.last.node == node
        and 0 < modem.last.bonded < modem.last.provisioned
        and every event in old events { event.mac != modem.last.mac or event.at <= modem.last.at }
    }
  }

  // No modem whose last known event has reduced bonding is missed.
  claim every event: Event {
    if is_last_known(event, old events, old remembered) and 0 < event.bonded < event.provisioned {
      any modem in report_on(result.reports, event.node).reduced { modem.last == event }
    }
  }

  // No modem is listed twice.
  claim every node: Node { has_no_repeats(report_on(result.reports, node).reduced) }

  // The counts cover every modem.
  claim identical(result.modems, replay(old events, old remembered).values())
  claim every node: Node {
    is_report_on(report_on(result.reports, node), node, result.modems, now)
  }

  modems = replay(events, remembered).values()
  reports = report_by_node(modems, now)
  Plant { modems, reports }
}

pub fn nodes_with_reduced(reports: Map<Node, NodeReport>) -> List<Node> {
  claim every node: Node {
    result.has(node) == not report_on(reports, node).reduced.is_empty()
  }

  reports.keys().filter(node => not reports[node].reduced.is_empty())
}

spec fn has_no_repeats(modems: [Modem]) -> Bool {
  every i in 0..modems.size {
    every j in 0..i { modems[j].last.mac != modems[i].last.mac }
  }
}

fn report_by_node(modems: [Modem], now: Moment) -> Map<Node, NodeReport> {
  claim every node: Node { is_report_on(report_on(result, node), node, modems, now) }

  var reports = Map<Node, NodeReport>()
  for index, modem in modems {
    invariant every node: Node {
      is_report_on(report_on(reports, node), node, modems[..index], now)
    }

    edit report = reports.get_or_insert(modem.last.node, NodeReport {})
    report.modem_count += 1
    match service_after(modem.last) {
      :reduced => report.reduced.push(modem)
      :offline => {
        report.offline_count += 1
        if now - modem.last.at > 30 * 24h { report.unseen_count += 1 }
      }
      :full => {}
    }
  }

  reports
}

pub fn report_on(reports: Map<Node, NodeReport>, node: Node) -> NodeReport {
  reports.get(node) else NodeReport {}  // The logs have no modem on this node.
}

// These are SPEC.md's rules in its own terms, so they don't call `service_after`.
spec fn is_report_on(report: NodeReport, node: Str, modems: [Modem], now: Moment) -> Bool {
  identical(
    report.reduced,
    modems.filter(
      modem => modem.last.node == node and 0 < modem.last.bonded < modem.last.provisioned
    ),
  )
    and report.offline_count
      == modems.count(modem => modem.last.node == node and modem.last.bonded == 0)
    and report.unseen_count == modems.count(
      modem => modem.last.node == node and modem.last.bonded == 0 and now - modem.last.at > 720h
    )
    and report.modem_count == modems.count(modem => modem.last.node == node)
}

// True if this event leaves its modem with reduced bonding.
pub spec fn is_still_reduced(event: Event, events: [Event], remembered: Modems) -> Bool {
  opaque
  is_last_known(event, events, remembered) and 0 < event.bonded < event.provisioned
}

pub spec fn lists_all_reduced(
  reports: Map<Node, NodeReport>,
  events: [Event],
  remembered: Modems,
) -> Bool {
  opaque
  every event: Event {
    if is_still_reduced(event, events, remembered) {
      any modem in report_on(reports, event.node).reduced { modem.last == event }
    }
  }
}
