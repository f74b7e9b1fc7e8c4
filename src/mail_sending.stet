// Hands each queued mail to the relay, if its subject still needs the officer's answer.
import settings
import smtp
import server/db
import server/jobs
import server/mail
import ./access
import ./budget { NoticeLine }
import ./mail_queue { Delivery, Subject }
import ./mail_wording { PendingAmendment, PendingTransfer, Question }

pub data Config { sender: smtp.Address, public_url: Text }

pub fn config_from_settings() -> Config {
  sender = settings.parsed("MAIL_FROM", text => smtp.Address.parse(text), "an email address")
    else fail settings.invalid("MAIL_FROM", "it isn't set")
  url = settings.url("PUBLIC_URL") else fail settings.invalid("PUBLIC_URL", "it isn't set")
  Config { sender, public_url: Str(url).trim_suffix("/") }
}

// A mail is tried until the relay takes it or refuses it for good.
pub fn send_queued(relay: mail.Relay, config: Config) {
  mail_queue.run((subject, key) => send(relay, config, subject, key))
}

fn send(relay: mail.Relay, config: Config, subject: Subject, idempotency_key: Str) -> Delivery {
  question = find_question(subject) else return :not_needed

  // The relay may be slow, so look again just before it commits to the mail. If its subject has
  // been closed or has a new officer, this try fails and the relay drops what it has.
  verdict = mail.try_send_smtp_if(
    relay,
    idempotency_key,
    mail_wording.compose(question, config.sender, config.public_url),
    confirm: () => find_question(subject) == some(question),
  )

  if verdict is :give_up(reason, _) {
    Log.line("gave up asking about {subject.kind.name} {subject.id}: {reason}")
    return :refused
  }

  jobs.require_sent(verdict)
  :taken
}

// It's none unless the subject is still pending.
fn find_question(subject: Subject) -> Question? {
  match subject.kind {
    :transfer => {
      pending = try find_transfer(subject.id)
      Question { subject, common: pending.common, details: mail_wording.transfer_details(pending) }
    }
    :amendment => {
      // The lines never change, so they can be read first. Its status and officer are then the
      // latest.
      lines = find_lines(subject.id)
      pending = try find_amendment(subject.id)
      details = mail_wording.amendment_details(pending, lines)
      Question { subject, common: pending.common, details }
    }
  }
}

fn find_transfer(id: Int) -> PendingTransfer? {
  db.one<PendingTransfer>("""
    select from_category, to_category, amount, justification, title, total,
      account.name as officer_name, account.email as officer_email,
      exists (select 1 from {access.amendments_for_mail()}
        where amendment.award_id = award.id and amendment.status = 'approved'
          and amendment.total_after <> amendment.total_before
          and amendment.closed_at > transfer.recorded_at) as is_amended_since
    from {access.transfers_for_mail()}
      join {access.awards_for_mail()} on award.id = transfer.award_id
      join {access.officers()} on account.id = award.officer_id
    where transfer.id = {id} and status = 'pending'
    """)
}

fn find_amendment(id: Int) -> PendingAmendment? {
  db.one<PendingAmendment>("""
    select reference, total_before, total_after, restrict, justification, title,
      account.name as officer_name, account.email as officer_email
    from {access.amendments_for_mail()}
      join {access.awards_for_mail()} on award.id = amendment.award_id
      join {access.officers()} on account.id = award.officer_id
    where amendment.id = {id} and status = 'pending'
    """)
}

fn find_lines(amendment_id: Int) -> List<NoticeLine> {
  db.all<NoticeLine>(
    "select * from {access.lines_for_mail()} where amendment_id = {amendment_id} order by position"
  )
}
