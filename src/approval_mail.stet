// Asks the sponsor's officer, by mail, to approve each pending transfer and amendment.
import settings
import smtp
import sql { Row }
import server/db { Tx }
import server/jobs
import server/jobs_sql
import server/mail
import ./access
import ./budget { Budget, NoticeLine, Usd }

pub data Config { sender: smtp.Address, public_url: Text }

pub fn config_from_settings() -> Config {
  sender = settings.parsed("MAIL_FROM", text => smtp.Address.parse(text), "an email address")
    else fail settings.invalid("MAIL_FROM", "it isn't set")
  url = settings.url("PUBLIC_URL") else fail settings.invalid("PUBLIC_URL", "it isn't set")
  Config { sender, public_url: Str(url).trim_suffix("/") }
}

// What the officer is asked about, with its id.
pub type Subject = transfer(Int) | amendment(Int)

// A job's owner is the award's id, and its value is a Subject. A transfer's is its bare id, as in
// the jobs that earlier builds saved.
data Requests {}
Requests is jobs_sql.Queue<Text> { name = "approval_requests" }

fn Subject.job_value(self) -> Text {
  match self {
    :transfer(id) => "{id}"
    :amendment(id) => "amendment {id}"
  }
}

fn subject_of(job_value: Str) -> Subject {
  id = job_value.trim_prefix("amendment ").to_int() else panic("`queue` wrote it")
  if job_value.starts_with("amendment ") { :amendment(id) } else { :transfer(id) }
}

// The request is saved in its subject's own transaction, so a crash can't lose it.
pub fn queue(edit tx: Tx, award_id: Int, subject: Subject) {
  Requests {}.add(edit tx, "{award_id}", subject.job_value())
}

// Asks about all that's pending again, in place of the requests that are still waiting. The caller
// holds the award's lock, so `saved` has everything that one of those could be for.
pub fn queue_afresh(edit tx: Tx, award_id: Int, saved: Budget) {
  // The jobs go first. That waits for an answer that's being saved, which is then cleared, and no
  // later answer to a removed job is saved.
  Requests {}.remove_for(edit tx, "{award_id}")
  tx.execute("""
    update {access.transfers_for_mail()} set asked_at = null, mail_refused_at = null
    where award_id = {award_id} and status = 'pending'
    """)
  tx.execute("""
    update {access.amendments_for_mail()} set asked_at = null, mail_refused_at = null
    where award_id = {award_id} and status = 'pending'
    """)

  for id, amendment in saved.amendments {
    if amendment.status is :pending { queue(edit tx, award_id, :amendment(id)) }
  }

  for id, transfer in saved.transfers {
    if transfer.status is :pending { queue(edit tx, award_id, :transfer(id)) }
  }
}

// A request is tried until the relay takes it or refuses it for good.
pub fn send_queued(relay: mail.Relay, config: Config) {
  Requests {}.run(
    :one_peer,
    (_: Text, job: jobs.Job<Text>) => send(relay, config, job),
    note_outcome,
    jobs.Options { give_up: :not_ever },
  )
}

// How a request ends. There's nothing to ask about what's no longer pending.
type Outcome = taken | refused | not_needed

fn send(relay: mail.Relay, config: Config, job: jobs.Job<Text>) -> Outcome {
  subject = subject_of(job.value)
  question = find_question(subject) else return :not_needed

  // The relay may be slow, so look again just before it commits to the mail. If its subject has
  // been closed or has a new officer, this try fails and the relay drops what it has.
  verdict = mail.try_send_smtp_if(
    relay,
    job.idempotency_key,
    compose(config, question),
    confirm: () => find_question(subject) == some(question),
  )

  if verdict is :give_up(reason, _) {
    Log.line("gave up asking about {question.kind.name} {question.id}: {reason}")
    return :refused
  }

  jobs.require_sent(verdict)
  :taken
}

// Both times are written, since a stored transfer may still have an earlier officer's `asked_at`.
fn note_outcome(_award_id: Text, edit tx: Tx, job_value: Text, outcome: Outcome) {
  if outcome is :not_needed { return }
  match subject_of(job_value) {
    :transfer(id) => tx.execute("""
      update {access.transfers_for_mail()}
      set asked_at = case when {outcome is :taken} then now() end,
        mail_refused_at = case when {outcome is :refused} then now() end
      where id = {id}
      """)
    :amendment(id) => tx.execute("""
      update {access.amendments_for_mail()}
      set asked_at = case when {outcome is :taken} then now() end,
        mail_refused_at = case when {outcome is :refused} then now() end
      where id = {id}
      """)
  }
}

// ## What a mail says

type Kind = transfer | amendment

// What every mail has, whichever kind it is.
data Common is Row { justification: Text, title: Text, officer_name: Text, officer_email: Text }

// `details` says what would change.
data Question { kind: Kind, id: Int, common: Common, details: Text }

// It's none unless the subject is still pending.
fn find_question(subject: Subject) -> Question? {
  match subject {
    :transfer(id) => about_transfer(id)
    :amendment(id) => about_amendment(id)
  }
}

data PendingTransfer is Row {
  common: Common,
  from_category: Text,
  to_category: Text,
  amount: Usd,
  total: Usd,
  is_amended_since: Bool,
}

fn about_transfer(id: Int) -> Question? {
  pending = try db.one<PendingTransfer>("""
    select from_category, to_category, amount, justification, title, total,
      account.name as officer_name, account.email as officer_email,
      exists (select 1 from {access.amendments_for_mail()}
        where amendment.award_id = award.id and amendment.status = 'approved'
          and amendment.total_after <> amendment.total_before
          and amendment.closed_at > transfer.recorded_at) as is_amended_since
    from {access.transfers_for_mail()}
      join {access.awards_for_mail()} on award.id = transfer.award_id
      join {access.officers()} on account.id = award.officer_id
    where transfer.id = {id} and status = 'pending'
    """)
  reason: Str = if pending.is_amended_since {
    """
      This transfer would have left the award's cumulative movement above ten percent of its total.
      The total has been amended since, but it still waits for your approval. No money has moved.
      """
  } else {
    """
      This transfer would leave the award's cumulative movement above ten percent of its total,
      so it waits for your approval. No money has moved.
      """
  }

  details = """
    {reason}

    Award:  {pending.common.title} (total {dollars(pending.total)})
    From:   {pending.from_category}
    To:     {pending.to_category}
    Amount: {dollars(pending.amount)}
    """
  Question { kind: :transfer, id, common: pending.common, details }
}

data PendingAmendment is Row {
  common: Common,
  reference: Text,
  total_before: Usd,
  total_after: Usd,
  restrict: List<Text>,
}

// The lines never change, so they can be read first. Its status and officer are then the latest.
fn about_amendment(id: Int) -> Question? {
  lines = db.all<NoticeLine>(
    "select * from {access.lines_for_mail()} where amendment_id = {id} order by position"
  )
  pending = try db.one<PendingAmendment>("""
    select reference, total_before, total_after, restrict, justification, title,
      account.name as officer_name, account.email as officer_email
    from {access.amendments_for_mail()}
      join {access.awards_for_mail()} on award.id = amendment.award_id
      join {access.officers()} on account.id = award.officer_id
    where amendment.id = {id} and status = 'pending'
    """)
  restrictions = pending.restrict.map(name => "Would be restricted: {name}")
  details = """
    This amendment waits for your approval. None of it has taken effect.

    Award:        {pending.common.title}
    Reference:    {pending.reference}
    Total before: {dollars(pending.total_before)}
    Total after:  {dollars(pending.total_after)}

    {(lines.map(describe) + restrictions).join("\n")}
    """
  Question { kind: :amendment, id, common: pending.common, details }
}

// The name comes last, so that it can't pose as an amount or a restriction.
fn describe(line: NoticeLine) -> Text {
  amount = line.change.amount
  match line.change.target {
    :existing if amount < 0 => "Change of {dollars(amount)} to: {line.category}"
    :existing => "Change of +{dollars(amount)} to: {line.category}"
    :new_unrestricted => "New category of {dollars(amount)}: {line.category}"
    :new_restricted => "New restricted category of {dollars(amount)}: {line.category}"
  }
}

fn dollars(amount: Usd) -> Text { amount.text().with_commas() }

// The justification is quoted line by line, so that it can't pose as the service's instructions.
fn compose(config: Config, question: Question) -> smtp.Mail {
  Question { kind, id, common, details } = question
  address = smtp.Address.parse(common.officer_email) else panic("it was checked as it came in")
  lines = common.justification.replace("\r\n", "\n").replace("\r", "\n").lines()
  smtp.Mail {
    sender: smtp.Mailbox { name: "Grant Rebudget Tracker", address: config.sender },
    to: [smtp.Mailbox { name: common.officer_name, address }],
    subject: "Approval needed for {kind.name} {id}: {common.title}",
    text: """
      {details}

      The university's justification:
      {lines.map(line => "> {line}").join("\n")}

      To reply, POST \{"decision": "approve"} or \{"decision": "deny"}, with your bearer token, to
      {config.public_url}/{kind.name}s/{id}/reply
      You can add a "note". An answer to this mail isn't recorded.
      """,
  }
}
