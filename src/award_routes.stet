// The routes that open awards, replace their officers and show their budgets.
import error
import json { Json }
import sql { Row }
import server/db { Page, Tx }
import server/http { Created }
import server/row_ids { Id }
import server/verbs { Verbs }
import ./access { Administrator, Awards, Operator, Viewer }
import ./budget { Amount, Award, Budget, PositiveAmount, Usd, max_categories }
import ./ledger
import ./lists { Paging }
import ./mail_queue
import ./refusals
import ./text_rules { Name }

pub fn add_routes(edit router: http.Router<Text>) {
  router.change("POST /awards", open_award)
  router.read("GET /awards", list_awards)
  router.with(ledger.route_options, group => {
    group.query("GET /awards/:id", show_award)
    group.change("PUT /awards/:id/officer", replace_officer)
  })
}

// `is_restricted` has no default, so that a restriction can't be lost by leaving it out.
data NewCategory is Json { name: Name, starting: Amount, is_restricted: Bool }
type NewCategories = List<NewCategory> where it.size <= max_categories

data NewAward is Json {
  title: Name,
  sponsor: Name,
  total: PositiveAmount,
  officer_id: Int,
  categories: NewCategories,
}

fn open_award(administrator: Administrator, edit tx: Tx, new: NewAward) -> Created<AwardView> {
  require_officer(edit tx, new.officer_id)
  NewAward { title, sponsor, total, officer_id, categories } = new
  lines = categories.map(line => {
    budget.Line { name: line.name, starting: line.starting, is_restricted: line.is_restricted }
  })

  opened = budget.open(Award { title, sponsor, total, officer_id }, lines) catch refusal {
    fail refusals.to_error(refusal)
  }

  Created(view(ledger.open(edit tx, administrator, opened), opened))
}

data NewOfficer is Json { officer_id: Int }

fn replace_officer(operator: Operator, edit tx: Tx, id: Int, new: NewOfficer) {
  require_officer(edit tx, new.officer_id)
  author = access.operator_as_author(operator)
  saved = ledger.update(edit tx, author, id, (stored, by, _) => {
    stored.replace_officer(new.officer_id, by)
  })

  mail_queue.queue_afresh(edit tx, id, saved)
}

fn require_officer(edit tx: Tx, id: Int) {
  if tx.one<Int>("select id from {access.officers()} where id = {id}") is none {
    fail error.new(422, "no sponsor's officer has that id", code: "unknown_officer")
  }
}

data Summary is Json, Row { id: Int, title: Text, sponsor: Text, total: Usd, officer_id: Int }

fn list_awards(viewer: Viewer, paging: Paging) -> Page<Summary> {
  db.page<Summary>(access.awards(viewer), "id", paging.page())
}

fn show_award(viewer: Viewer, edit tx: Tx, id: Int) -> AwardView {
  view(id, error.found(ledger.find(edit tx, viewer, id)))
}

data CategoryView is Json {
  name: Text,
  starting: Usd,
  amended: Usd,
  balance: Usd,
  held: Usd,
  is_restricted: Bool,
}

data AwardView is Json {
  id: Id<Awards>,
  title: Text,
  sponsor: Text,
  total: Usd,
  original_total: Usd,
  threshold: Usd,
  moved: Usd,
  officer_id: Int,
  categories: List<CategoryView>,
}

// A category lasts as long as its award.
AwardView is row_ids.Searchable { skip categories }

fn view(id: Int, shown: Budget) -> AwardView {
  Award { title, sponsor, total, officer_id } = shown.award
  categories = shown.categories.map((name, category) => CategoryView {
    name,
    starting: category.starting,
    amended: category.amended,
    balance: category.balance,
    held: Usd.units(Int(shown.held_cents(name))),
    is_restricted: category.is_restricted,
  })

  AwardView {
    id: Id<Awards>(id),
    title,
    sponsor,
    total,
    original_total: Usd.units(Int(shown.original_cents())),
    threshold: Usd.units(shown.threshold_cents()),
    moved: Usd.units(Int(shown.moved_cents())),
    officer_id,
    categories: categories.sorted_by(category => category.name[..]),
  }
}
