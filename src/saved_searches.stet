// Each technician keeps filters under names of their own.
import error
import json { Json }
import sql { Row }
import server/db { Page, Tx }
import server/http { WithSlashes }
import server/owned
import server/row
import server/verbs { Verbs }
import ./access { Technician }
import ./lists { OnlyQueryNamesOf }
import ./search

pub fn add_routes(edit router: http.Router<Text>) {
  router.read("GET /searches", list)
  router.change("PUT /searches/:name*", save)
  router.change("DELETE /searches/:name*", delete)
}

const max_per_technician = 1_000

type Name = Text where 1 <= it.char_count() <= 100
type FilterText = Text where it.char_count() <= 4_000

data SavedSearch is Json { name: Text, filter: Text }
SavedSearch is Row { filter as "filter_text" }

data NewSearch is Json { filter: FilterText }

fn list(
  technician: Technician,
  _: OnlyQueryNamesOf<owned.Wanted<100>>,
  paging: owned.Wanted<100>,
) -> Page<SavedSearch> {
  db.page<SavedSearch>(access.own_searches(technician), "name", paging.page())
}

fn save(technician: Technician, edit tx: Tx, name: WithSlashes, new: NewSearch) {
  _ = error.check_field("name", Name.of(name.text), "must have 1 to 100 characters")

  // Refuse a bad filter now, and not when it's needed.
  _ = search.matching(technician, search.parse(new.filter))

  searches = access.own_searches(technician)
  others = row.required(tx.one<Int>("select count(*) from {searches} where name <> {name.text}"))
  if others >= max_per_technician {
    fail error.conflict("you can save {max_per_technician} searches", code: "too_many_searches")
  }

  tx.execute("""
    insert into {searches} (name, filter_text) values ({name.text}, {new.filter})
    on conflict (member_id, name) do update set filter_text = excluded.filter_text
    """)
}

fn delete(technician: Technician, edit tx: Tx, name: WithSlashes) {
  tx.must_change("delete from {access.own_searches(technician)} where name = {name.text}")
}
