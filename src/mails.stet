// Makes a run's mails, ready to be sent or written.
import smtp
import ./digests { Digest, has_distinct_recipients }
import ./roster { identity }
import ./summary { Summary }
import ./wording { Context, carries, summary_mail, to_mail }

pub type MailKind = digest | summary
pub data Outgoing { kind: MailKind, message: smtp.Mail }

pub fn Outgoing.recipient(self) -> Str { @message.to[0].address.as_str() }

// Returns the mails in the order that they're delivered, which has any summary last.
pub fn make_mails(digests: [Digest], summary: Summary?, context: Context) -> List<Outgoing> {
  proved require has_distinct_recipients(digests)
  proved require if summary is some(planned) {
    every digest in digests { identity(digest.to) != identity(planned.to) }
  }

  claim is_one_for_each_address(result)

  // Nothing that's given is left out, and nothing else is added.
  claim every digest in digests {
    any outgoing in result { carries(outgoing.message, digest) }
  }

  claim every outgoing in result {
    (outgoing.kind is :digest and any to_mail(digest, used) returned made {
      identical(outgoing.message, made)
        and identical(used, context)
        and any given in digests { identical(given, digest) }
    })
      or (outgoing.kind is :summary and any summary_mail(planned, used) returned made {
        identical(outgoing.message, made)
          and identical(used, context)
          and summary is some(given)
          and identical(given, planned)
      })
  }

  claim (summary is not none) == summary_mail returned _
  claim if summary is some(planned) {
    any summary_mail(given, _) returned made {
      identical(given, planned)
        and made.to.size == 1
        and made.to[0].address == planned.to
        and result.size > 0
        and identical(result[result.size - 1].message, made)
    }
  }

  var mails = digests.map(digest => Outgoing { kind: :digest, message: to_mail(digest, context) })
  if summary is some(planned) {
    mails.push(Outgoing { kind: :summary, message: summary_mail(planned, context) })
  }

  mails
}

pub spec fn is_one_for_each_address(mails: [Outgoing]) -> Bool {
  every i in 0..mails.size {
    mails[i].message.to.size == 1 and every j in 0..i {
      mails[j].message.to.size == 1
        and identity(mails[j].message.to[0].address) != identity(mails[i].message.to[0].address)
    }
  }
}
