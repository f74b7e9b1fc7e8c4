// Asks the sponsor's officer, by mail, to approve each pending transfer.
import settings
import smtp
import sql { Row }
import server/db { Tx }
import server/jobs
import server/jobs_sql
import server/mail
import ./access
import ./budget { Budget, Usd }

pub data Config { sender: smtp.Address, public_url: Text }

pub fn config_from_settings() -> Config {
  sender = settings.parsed("MAIL_FROM", text => smtp.Address.parse(text), "an email address")
    else fail settings.invalid("MAIL_FROM", "it isn't set")
  url = settings.url("PUBLIC_URL") else fail settings.invalid("PUBLIC_URL", "it isn't set")
  Config { sender, public_url: Str(url).trim_suffix("/") }
}

// A job's owner is the award's id, and its value is the transfer's.
data Requests {}
Requests is jobs_sql.Queue<Text> { name = "approval_requests" }

// The request is saved in the transfer's own transaction, so a crash can't lose it.
pub fn queue(edit tx: Tx, award_id: Int, transfer_id: Int) {
  Requests {}.add(edit tx, "{award_id}", "{transfer_id}")
}

// Asks about each pending transfer again, in place of the requests that are still waiting. The
// caller holds the award's lock, so `saved` has every transfer that one of those could be for.
pub fn queue_afresh(edit tx: Tx, award_id: Int, saved: Budget) {
  // The jobs go first. That waits for an answer that's being saved, which is then cleared, and no
  // later answer to a removed job is saved.
  Requests {}.remove_for(edit tx, "{award_id}")
  tx.execute("""
    update {access.transfers_for_mail()} set asked_at = null, mail_refused_at = null
    where award_id = {award_id} and status = 'pending'
    """)

  for transfer_id, transfer in saved.transfers {
    if transfer.status is :pending { queue(edit tx, award_id, transfer_id) }
  }
}

// A request is tried until the relay takes it or refuses it for good.
pub fn send_queued(relay: mail.Relay, config: Config) {
  Requests {}.run(
    :one_peer,
    (_: Text, job: jobs.Job<Text>) => send(relay, config, job),
    note_outcome,
    jobs.Options { give_up: :not_ever },
  )
}

data Pending is Row {
  id: Int,
  from_category: Text,
  to_category: Text,
  amount: Usd,
  justification: Text,
  title: Text,
  total: Usd,
  officer_name: Text,
  officer_email: Text,
}

// How a request ends. There's nothing to ask about a transfer that's no longer pending.
type Outcome = taken | refused | not_needed

fn send(relay: mail.Relay, config: Config, job: jobs.Job<Text>) -> Outcome {
  pending = find_pending(job.value) else return :not_needed

  // The relay may be slow, so look again just before it commits to the mail. If the transfer has
  // been closed or has a new officer, this try fails and the relay drops what it has.
  verdict = mail.try_send_smtp_if(
    relay,
    job.idempotency_key,
    compose(config, pending),
    confirm: () => find_pending(job.value) == some(pending),
  )

  if verdict is :give_up(reason, _) {
    Log.line("gave up asking about transfer {pending.id}: {reason}")
    return :refused
  }

  jobs.require_sent(verdict)
  :taken
}

fn find_pending(transfer_id: Str) -> Pending? {
  db.one<Pending>("""
    select transfer.id, from_category, to_category, amount, justification, title, total,
      account.name as officer_name, account.email as officer_email
    from {access.transfers_for_mail()}
      join {access.awards_for_mail()} on award.id = transfer.award_id
      join {access.officers()} on account.id = award.officer_id
    where transfer.id = {transfer_id}::bigint and status = 'pending'
    """)
}

// Both times are written, since a stored transfer may still have an earlier officer's `asked_at`.
fn note_outcome(_award_id: Text, edit tx: Tx, transfer_id: Text, outcome: Outcome) {
  if outcome is :not_needed { return }
  tx.execute("""
    update {access.transfers_for_mail()}
    set asked_at = case when {outcome is :taken} then now() end,
      mail_refused_at = case when {outcome is :refused} then now() end
    where id = {transfer_id}::bigint
    """)
}

// The justification is quoted line by line, so that it can't pose as the service's instructions.
fn compose(config: Config, pending: Pending) -> smtp.Mail {
  address = smtp.Address.parse(pending.officer_email) else panic("it was checked as it came in")
  lines = pending.justification.replace("\r\n", "\n").replace("\r", "\n").lines()
  smtp.Mail {
    sender: smtp.Mailbox { name: "Grant Rebudget Tracker", address: config.sender },
    to: [smtp.Mailbox { name: pending.officer_name, address }],
    subject: "Approval needed for transfer {pending.id}: {pending.title}",
    text: """
      This transfer would leave the award's cumulative movement above ten percent of its total,
      so it waits for your approval. No money has moved.

      Award:  {pending.title} (total {pending.total.text().with_commas()})
      From:   {pending.from_category}
      To:     {pending.to_category}
      Amount: {pending.amount.text().with_commas()}

      The university's justification:
      {lines.map(line => "> {line}").join("\n")}

      To reply, POST \{"decision": "approve"} or \{"decision": "deny"}, with your bearer token, to
      {config.public_url}/transfers/{pending.id}/reply
      You can add a "note". An answer to this mail isn't recorded.
      """,
  }
}
