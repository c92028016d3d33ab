// Makes a run's mails, ready to be sent or written.
import smtp
import ./digests { Digest, has_distinct_recipients, plan_digests }
import ./events { Event, Node }
import ./modems { Modems }
import ./nodes { NodeReport, is_still_reduced, lists_all_reduced, report_on }
import ./roster { Assignment, identity, is_address_rostered }
import ./summary { Summary, plan_summary }
import ./survey { Survey }
import ./wording { Context, carries, shows, summary_mail, to_mail }

pub type MailKind = digest | summary
pub data Outgoing { kind: MailKind, message: smtp.Mail }

pub fn Outgoing.recipient(self) -> Str { @message.to[0].address.as_str() }

// Returns a digest for each technician, and then any summary.
pub fn plan_mails(survey: Survey) -> List<Outgoing> {
  proved require if survey.summary_to is some(address) {
    not is_address_rostered(address.as_str(), survey.assignments)
  }

  claim is_one_for_each_address(result)
  claim every row in survey.assignments {
    any outgoing in result { covers(outgoing.message, row, survey.plant.reports) }
  }

  claim (survey.summary_to is not none) == summary_mail returned _
  claim if survey.summary_to is some(address) {
    any summary_mail(summary, _) returned made {
      summary.to == address
        and made.to.size == 1
        and made.to[0].address == address
        and any outgoing in result { identical(outgoing.message, made) }
    }
  }

  digests = plan_digests(survey.assignments, survey.plant.reports)
  summary: Summary? = if survey.summary_to is some(address) {
    plan_summary(address, survey.assignments, survey.plant.reports)
  } else {
    none
  }

  make_mails(digests, summary, survey.context)
}

// Returns the mails in the order that they're delivered, which has any summary last.
pub fn make_mails(digests: [Digest], summary: Summary?, context: Context) -> List<Outgoing> {
  proved require has_distinct_recipients(digests)
  proved require if summary is some(planned) {
    every digest in digests { identity(digest.to) != identity(planned.to) }
  }

  claim is_one_for_each_address(result)

  // Nothing that's given is left out, and nothing else is added.
  claim every digest in digests {
    any outgoing in result { carries(outgoing.message, digest) }
  }

  claim every outgoing in result {
    (outgoing.kind is :digest and any to_mail(digest, used) returned made {
      identical(outgoing.message, made)
        and identical(used, context)
        and any given in digests { identical(given, digest) }
    })
      or (outgoing.kind is :summary and any summary_mail(planned, used) returned made {
        identical(outgoing.message, made)
          and identical(used, context)
          and summary is some(given)
          and identical(given, planned)
      })
  }

  claim (summary is not none) == summary_mail returned _
  claim if summary is some(planned) {
    any summary_mail(given, _) returned made {
      identical(given, planned)
        and made.to.size == 1
        and made.to[0].address == planned.to
        and result.size > 0
        and identical(result[result.size - 1].message, made)
    }
  }

  var mails = digests.map(digest => Outgoing { kind: :digest, message: to_mail(digest, context) })
  if summary is some(planned) {
    mails.push(Outgoing { kind: :summary, message: summary_mail(planned, context) })
  }

  mails
}

pub spec fn is_one_for_each_address(mails: [Outgoing]) -> Bool {
  every i in 0..mails.size {
    mails[i].message.to.size == 1 and every j in 0..i {
      mails[j].message.to.size == 1
        and identity(mails[j].message.to[0].address) != identity(mails[i].message.to[0].address)
    }
  }
}

// True if the mail goes to the row's technician, and shows each modem that's listed for its node.
pub spec fn covers(message: smtp.Mail, row: Assignment, reports: Map<Node, NodeReport>) -> Bool {
  opaque
  message.to.size == 1
    and identity(message.to[0].address) == identity(row.address)
    and every modem in report_on(reports, row.node).reduced { shows(message.text, modem.last) }
}

// True if the mail goes to the row's technician, and shows each reduced modem on the row's node.
pub spec fn serves(
  message: smtp.Mail,
  row: Assignment,
  events: [Event],
  remembered: Modems,
) -> Bool {
  opaque
  message.to.size == 1
    and identity(message.to[0].address) == identity(row.address)
    and every event: Event {
      if event.node == row.node and is_still_reduced(event, events, remembered) {
        shows(message.text, event)
      }
    }
}

proof fn a_mail_that_covers_serves(
  message: smtp.Mail,
  row: Assignment,
  reports: Map<Node, NodeReport>,
  events: [Event],
  remembered: Modems,
) {
  about covers(message, row, reports), lists_all_reduced(reports, events, remembered)
  claim if covers(message, row, reports) and lists_all_reduced(reports, events, remembered) {
    serves(message, row, events, remembered)
  }
}
