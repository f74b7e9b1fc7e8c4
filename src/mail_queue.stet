// The mails that wait to be sent, one for each pending transfer and amendment, and the record of
// how each ended.
import error
import server/db { Tx }
import server/jobs
import server/jobs_sql
import ./access
import ./budget { Budget }

pub type Kind = transfer | amendment

// What the officer is asked about.
pub data Subject { kind: Kind, id: Int }

// A job's owner is the award's id, and its value is a Subject. A transfer's is its bare id, as in
// the jobs that earlier builds saved.
data MailQueue {}
MailQueue is jobs_sql.Queue<Text> { name = "approval_requests" }

fn Subject.job_value(self) -> Text {
  match @kind {
    :transfer => "{@id}"
    :amendment => "amendment {@id}"
  }
}

fn subject_of(job_value: Str) -> Subject {
  id = job_value.trim_prefix("amendment ").to_int() else panic("`queue` wrote it")
  Subject { kind: if job_value.starts_with("amendment ") { :amendment } else { :transfer }, id }
}

// The mail is queued in its subject's own transaction, so a crash can't lose it.
pub fn queue(edit tx: Tx, award_id: Int, subject: Subject) {
  MailQueue {}.add(edit tx, "{award_id}", subject.job_value())
}

// Asks about all that's pending again, in place of the mails that are still waiting. The caller
// holds the award's lock, so `saved` has everything that one of those could be for.
pub fn queue_afresh(edit tx: Tx, award_id: Int, saved: Budget) {
  // The jobs go first. That waits for an answer that's being saved, which is then cleared, and no
  // later answer to a removed job is saved.
  MailQueue {}.remove_for(edit tx, "{award_id}")
  tx.execute("""
    update {access.transfers_for_mail()} set asked_at = null, mail_refused_at = null
    where award_id = {award_id} and status = 'pending'
    """)
  tx.execute("""
    update {access.amendments_for_mail()} set asked_at = null, mail_refused_at = null
    where award_id = {award_id} and status = 'pending'
    """)

  for id, amendment in saved.amendments {
    if amendment.status is :pending { queue(edit tx, award_id, Subject { kind: :amendment, id }) }
  }

  for id, transfer in saved.transfers {
    if transfer.status is :pending { queue(edit tx, award_id, Subject { kind: :transfer, id }) }
  }
}

// How a mail ends. There's nothing to ask about what's no longer pending.
pub type Delivery = taken | refused | not_needed

// Calls `send` for each mail until it returns, with a key that's the same for every try.
pub fn run(send: concurrent fn(Subject, Str) -> Delivery fails error.Error) {
  MailQueue {}.run(
    :one_peer,
    (_: Text, job: jobs.Job<Text>) => send(subject_of(job.value), job.idempotency_key),
    note_delivery,
    jobs.Options { give_up: :not_ever },
  )
}

// Both times are written, since a stored transfer may still have an earlier officer's `asked_at`.
fn note_delivery(_award_id: Text, edit tx: Tx, job_value: Text, delivery: Delivery) {
  if delivery is :not_needed { return }
  Subject { kind, id } = subject_of(job_value)
  match kind {
    :transfer => tx.execute("""
      update {access.transfers_for_mail()}
      set asked_at = case when {delivery is :taken} then now() end,
        mail_refused_at = case when {delivery is :refused} then now() end
      where id = {id}
      """)
    :amendment => tx.execute("""
      update {access.amendments_for_mail()}
      set asked_at = case when {delivery is :taken} then now() end,
        mail_refused_at = case when {delivery is :refused} then now() end
      where id = {id}
      """)
  }
}
