// What a list reads from its query string.
import error
import format { Flat }
import sql
import url
import server/db { Page }
import server/http
import server/owned
import ./budget { Status }

// A list's `after` and `limit`.
pub type Paging = owned.Wanted<100>

// An empty value is refused, and not taken as left out.
data Filter { award_id: Int? = none, status: Status? = none }
Filter is http.Query { null_is_none = false }

// The whole query of a list of transfers or amendments. Only `page` can read it, so a list can't
// leave out its filter, its paging or the check for other parameters.
pub type ListQuery { filter: Flat<Filter>, paging: Flat<Paging> }
pub ListQuery is http.Query

// `rows` needs the columns id, award_id and status.
pub inline fn ListQuery.page<R: sql.Row + Owned, T: sql.Named>(
  self,
  rows: sql.Rows<T>,
  request: http.Request,
) -> Page<R> {
  refuse_other_parameters(request)
  var kept = rows
  if @filter.value.award_id is some(award_id) { kept = kept.where("award_id = {award_id}") }
  if @filter.value.status is some(status) { kept = kept.where("status = {status}") }
  db.page<R>(kept, "id", @paging.value.page())
}

const parameter_names: List<Str> = format.names_of<ListQuery, http.InQuery>()

// The library would ignore a mistyped filter, and the list would then have every award.
fn refuse_other_parameters(request: http.Request) {
  (_, query) = request.target().cut('?')
  for parameter in url.parse_query(query else "") {
    if not parameter_names.has(parameter.name) {
      refusal = error.bad_request("this list only takes award_id, status, after and limit")
      fail error.with_field(refusal, parameter.name)
    }
  }
}
