// Keeps budgets in the database. Every write to an award goes through here.
import sql { Row }
import server/db { Tx }
import server/row
import ./access { Administrator, Viewer }
import ./budget { Award, Budget, Category }
import ./rules

data CategoryRow is Row { award_id: Int, name: Text, category: Category }

// Saves a new award, and returns its id.
pub fn open(edit tx: Tx, by: Administrator, opened: Budget) -> Int {
  proved require rules.is_sound(opened)

  award = opened.award
  award_id = row.required(tx.execute_one<Int>("""
    insert into {access.new_awards(by)} (title, sponsor, total, officer_id)
    values ({award.title}, {award.sponsor}, {award.total}, {award.officer_id}) returning id
    """))
  rows = opened.categories.map((name, category) => CategoryRow { award_id, name, category })
  _ = tx.insert_all(access.new_categories(by), rows)
  award_id
}

// Reads a budget without locking it. It's none if the viewer can't see the award.
pub fn find(edit tx: Tx, viewer: Viewer, award_id: Int) -> Budget? {
  award = try tx.one<Award>("select * from {access.awards(viewer)} where id = {award_id}")
  categories =
    tx.all<CategoryRow>("select * from {access.categories(viewer)} where award_id = {award_id}")
  Budget { award, categories: Map.of(categories, row => (row.name, row.category)) }
}
