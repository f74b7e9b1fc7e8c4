// The routes that record transfers and the sponsor's replies, and show them.
import error
import json { Json }
import maps
import sql { Row }
import server/db { Page, Tx }
import server/http { Created }
import server/row_ids { Id }
import server/verbs { Verbs }
import ./access { Administrator, Officer, Transfers, Viewer }
import ./budget { Budget, PositiveAmount, TransferRequest, Status, Usd }
import ./fields { NewReply }
import ./ledger
import ./lists { ListQuery }
import ./mail_queue { Subject }
import ./text_rules { Prose }

pub fn add_routes(edit router: http.Router<Text>) {
  router.read("GET /transfers", list_transfers)
  router.query("GET /transfers/:id", show_transfer)
  router.with(ledger.route_options, group => {
    group.change("POST /awards/:award_id/transfers", record_transfer)
    group.change("POST /transfers/:id/reply", record_reply)
    group.change("POST /transfers/:id/withdraw", record_withdrawal)
  })
}

data TransferView is Json, Row {
  id: Id<Transfers>,
  award_id: Int,
  from_category: Text,
  to_category: Text,
  amount: Usd,
  justification: Text,
  status: Status,
  recorded_by: Int,
  recorded_at: Moment,
  asked_at: Moment?,
  mail_refused_at: Moment?,
  closed_by: Int?,
  closed_at: Moment?,
  closed_note: Text?,
}

fn show_transfer(viewer: Viewer, edit tx: Tx, id: Int) -> TransferView {
  error.found(tx.find<TransferView>(access.transfers(viewer), id))
}

fn list_transfers(viewer: Viewer, query: ListQuery, request: http.Request) -> Page<TransferView> {
  query.page(access.transfers(viewer), request)
}

// The categories aren't Names, since a stored one has to stay usable if that type gets stricter.
data NewTransfer is Json {
  from_category: Text,
  to_category: Text,
  amount: PositiveAmount,
  justification: Prose,
}

fn record_transfer(
  administrator: Administrator,
  edit tx: Tx,
  award_id: Int,
  new: NewTransfer,
) -> Created<TransferView> {
  NewTransfer { from_category, to_category, amount, justification } = new
  request = TransferRequest { from_category, to_category, amount }
  saved = ledger.update(edit tx, administrator.author(), award_id, (budget, by, now) => {
    _ = budget.record_transfer(request, by, now)
  })

  id = maps.last_key(saved.transfers)
  ledger.add_transfer_justification(edit tx, id, justification)
  if saved.transfers[id].status is :pending {
    mail_queue.queue(edit tx, award_id, Subject { kind: :transfer, id })
  }

  Created(show_transfer(administrator.viewer(), edit tx, id))
}

fn record_reply(officer: Officer, edit tx: Tx, id: Int, new: NewReply) -> TransferView {
  // What's recorded is what the officer decided, about the transfer that they named.
  claim before Budget.reply_to_transfer(_, replied_to, decision, _, _) {
    replied_to == id and decision == new.decision
  }

  award_id = show_transfer(officer.viewer(), edit tx, id).award_id
  _ = ledger.update(edit tx, officer.author(), award_id, (budget, by, now) => {
    budget.reply_to_transfer(id, new.decision, by, now)
  })

  if new.note is some(note) { ledger.add_transfer_note(edit tx, id, note) }
  show_transfer(officer.viewer(), edit tx, id)
}

fn record_withdrawal(
  administrator: Administrator,
  edit tx: Tx,
  id: Int,
  body: http.Body,
) -> TransferView {
  fields.require_no_fields(body)
  award_id = show_transfer(administrator.viewer(), edit tx, id).award_id
  _ = ledger.update(edit tx, administrator.author(), award_id, (budget, by, now) => {
    budget.withdraw_transfer(id, by, now)
  })

  show_transfer(administrator.viewer(), edit tx, id)
}
