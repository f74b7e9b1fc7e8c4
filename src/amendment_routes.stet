// The routes that record amendments and the sponsor's replies, and show them.
import error
import json { AsText, Json }
import maps
import sql { Row }
import server/db { Page, Tx }
import server/http { Created }
import server/row_ids { Id }
import server/verbs { Verbs }
import ./access { Administrator, Amendments, Officer, Viewer }
import ./budget {
  Amount, Budget, Change, Notice, NoticeLine, SignedAmount, Status, Usd, max_categories,
}
import ./fields { NewReply }
import ./ledger
import ./lists { ListQuery }
import ./mail_queue { Subject }
import ./text_rules { Name, Prose }

// A page may have 40,000 lines, and a body 600 of the longest names, written as escapes.
const route_options = http.Options { ..ledger.route_options, max_body: 2 << 20 }

pub fn add_routes(edit router: http.Router<Text>) {
  router.with(route_options, group => {
    group.read("GET /amendments", list_amendments)
    group.query("GET /amendments/:id", show_amendment)
    group.change("POST /awards/:award_id/amendments", record_amendment)
    group.change("POST /amendments/:id/reply", record_reply)
    group.change("POST /amendments/:id/withdraw", record_withdrawal)
  })
}

data ChangeView is Json { category: Text, amount: Usd }
data NewCategoryView is Json { name: Text, amount: Usd, is_restricted: Bool }

data AmendmentView is Json, Row {
  id: Id<Amendments>,
  award_id: Int,
  reference: Text,
  justification: Text,
  changes: AsText<List<ChangeView>>,
  new_categories: AsText<List<NewCategoryView>>,
  restrict: List<Text>,
  total_before: Usd,
  total_after: Usd,
  status: Status,
  recorded_by: Int,
  recorded_at: Moment,
  asked_at: Moment?,
  mail_refused_at: Moment?,
  closed_by: Int?,
  closed_at: Moment?,
  closed_note: Text?,
}

// A line lasts as long as its amendment.
AmendmentView is row_ids.Searchable { skip changes, new_categories, restrict }

// Each amendment that the viewer may see, with its lines in the order in which they were sent.
fn views(viewer: Viewer) -> sql.Rows<AmendmentView> {
  """
    select amendment.*,
      (select coalesce(json_agg(
          json_build_object('category', category, 'amount', amount) order by position), '[]')
        from {access.amendment_lines(viewer)}
        where amendment_id = amendment.id and target = 'existing') as changes,
      (select coalesce(json_agg(
          json_build_object('name', category, 'amount', amount,
            'is_restricted', target = 'new_restricted') order by position), '[]')
        from {access.amendment_lines(viewer)}
        where amendment_id = amendment.id and target <> 'existing') as new_categories
    from {access.amendments(viewer)}
    """
}

fn show_amendment(viewer: Viewer, edit tx: Tx, id: Int) -> AmendmentView {
  error.found(tx.one<AmendmentView>("select * from {views(viewer)} where id = {id}"))
}

fn list_amendments(viewer: Viewer, query: ListQuery, request: http.Request) -> Page<AmendmentView> {
  query.page(views(viewer), request)
}

type NonzeroAmount = SignedAmount where it != 0, "can't be zero"

// As in a transfer, an existing category isn't a Name. As in an award, `is_restricted` has no
// default.
data NewChange is Json { category: Text, amount: NonzeroAmount }
data NewCategory is Json { name: Name, amount: Amount, is_restricted: Bool }
type NewChanges = List<NewChange> where it.size <= max_categories
type NewCategories = List<NewCategory> where it.size <= max_categories
type NamesToRestrict = List<Text> where it.size <= max_categories

data NewAmendment is Json {
  reference: Name,
  justification: Prose,
  changes: NewChanges = [],
  new_categories: NewCategories = [],
  restrict: NamesToRestrict = [],
}

fn NewAmendment.notice(self) -> Notice {
  changes = @changes.map(line => NoticeLine {
    category: line.category,
    change: Change { target: :existing, amount: line.amount },
  })

  additions = @new_categories.map(line => NoticeLine {
    category: line.name,
    change: Change {
      target: if line.is_restricted { :new_restricted } else { :new_unrestricted },
      amount: line.amount,
    },
  })

  Notice { reference: @reference, lines: changes + additions, restrict: @restrict }
}

fn record_amendment(
  administrator: Administrator,
  edit tx: Tx,
  award_id: Int,
  new: NewAmendment,
) -> Created<AmendmentView> {
  notice = new.notice()
  if notice.lines.is_empty() and notice.restrict.is_empty() {
    fail error.bad_request("an amendment needs a change, a new category or a restriction")
  }

  saved = ledger.update(edit tx, administrator.author(), award_id, (budget, by, now) => {
    budget.amend(notice, by, now)
  })

  id = maps.last_key(saved.amendments)
  ledger.complete_amendment(edit tx, award_id, id, new.justification, notice)
  mail_queue.queue(edit tx, award_id, Subject { kind: :amendment, id })
  Created(show_amendment(administrator.viewer(), edit tx, id))
}

fn record_reply(officer: Officer, edit tx: Tx, id: Int, new: NewReply) -> AmendmentView {
  // What's recorded is what the officer decided, about the amendment that they named.
  claim before Budget.reply_to_amendment(_, replied_to, decision, _, _) {
    replied_to == id and decision == new.decision
  }

  award_id = show_amendment(officer.viewer(), edit tx, id).award_id
  _ = ledger.update(edit tx, officer.author(), award_id, (budget, by, now) => {
    budget.reply_to_amendment(id, new.decision, by, now)
  })

  if new.note is some(note) { ledger.add_amendment_note(edit tx, id, note) }
  show_amendment(officer.viewer(), edit tx, id)
}

fn record_withdrawal(
  administrator: Administrator,
  edit tx: Tx,
  id: Int,
  body: http.Body,
) -> AmendmentView {
  fields.require_no_fields(body)
  award_id = show_amendment(administrator.viewer(), edit tx, id).award_id
  _ = ledger.update(edit tx, administrator.author(), award_id, (budget, by, now) => {
    budget.withdraw_amendment(id, by, now)
  })

  show_amendment(administrator.viewer(), edit tx, id)
}
