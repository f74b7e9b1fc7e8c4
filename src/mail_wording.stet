// What the mail that asks the officer says.
import smtp
import sql { Row }
import ./budget { NoticeLine, Usd }
import ./mail_queue { Subject }

// What every mail has, whichever kind it is.
pub data Common { justification: Text, title: Text, officer_name: Text, officer_email: Text }
pub Common is Row

// `details` says what would change.
pub data Question { subject: Subject, common: Common, details: Text }

pub data PendingTransfer {
  common: Common,
  from_category: Text,
  to_category: Text,
  amount: Usd,
  total: Usd,
  is_amended_since: Bool,
}

pub PendingTransfer is Row

pub fn transfer_details(pending: PendingTransfer) -> Text {
  reason: Str = if pending.is_amended_since {
    """
      This transfer would have left the award's cumulative movement above ten percent of its total.
      The total has been amended since, but it still waits for your approval. No money has moved.
      """
  } else {
    """
      This transfer would leave the award's cumulative movement above ten percent of its total,
      so it waits for your approval. No money has moved.
      """
  }

  """
    {reason}

    Award:  {pending.common.title} (total {dollars(pending.total)})
    From:   {pending.from_category}
    To:     {pending.to_category}
    Amount: {dollars(pending.amount)}
    """
}

pub data PendingAmendment {
  common: Common,
  reference: Text,
  total_before: Usd,
  total_after: Usd,
  restrict: List<Text>,
}

pub PendingAmendment is Row

pub fn amendment_details(pending: PendingAmendment, lines: [NoticeLine]) -> Text {
  restrictions = pending.restrict.map(name => "Would be restricted: {name}")
  """
    This amendment waits for your approval. None of it has taken effect.

    Award:        {pending.common.title}
    Reference:    {pending.reference}
    Total before: {dollars(pending.total_before)}
    Total after:  {dollars(pending.total_after)}

    {(lines.map(describe) + restrictions).join("\n")}
    """
}

// The name comes last, so that it can't pose as an amount or a restriction.
fn describe(line: NoticeLine) -> Text {
  amount = line.change.amount
  match line.change.target {
    :existing if amount < 0 => "Change of {dollars(amount)} to: {line.category}"
    :existing => "Change of +{dollars(amount)} to: {line.category}"
    :new_unrestricted => "New category of {dollars(amount)}: {line.category}"
    :new_restricted => "New restricted category of {dollars(amount)}: {line.category}"
  }
}

fn dollars(amount: Usd) -> Text { amount.text().with_commas() }

// The justification is quoted line by line, so that it can't pose as the service's instructions.
pub fn compose(question: Question, sender: smtp.Address, public_url: Str) -> smtp.Mail {
  Question { subject: Subject { kind, id }, common, details } = question
  address = smtp.Address.parse(common.officer_email) else panic("it was checked as it came in")
  lines = common.justification.replace("\r\n", "\n").replace("\r", "\n").lines()
  smtp.Mail {
    sender: smtp.Mailbox { name: "Grant Rebudget Tracker", address: sender },
    to: [smtp.Mailbox { name: common.officer_name, address }],
    subject: "Approval needed for {kind.name} {id}: {common.title}",
    text: """
      {details}

      The university's justification:
      {lines.map(line => "> {line}").join("\n")}

      To reply, POST \{"decision": "approve"} or \{"decision": "deny"}, with your bearer token, to
      {public_url}/{kind.name}s/{id}/reply
      You can add a "note". An answer to this mail isn't recorded.
      """,
  }
}
