// The server library passes over a query name that a handler doesn't read. A list mustn't, since a
// misspelt name would give a page that looks right and isn't what was asked for.
import error
import format
import url
import server/http { InQuery, Query }

// As a list's first input, this refuses any name that's in neither of the two inputs after it.
pub type Only<Wanted, Paging> {}

// Stands for an input that the list doesn't have.
pub data NoNames is Query {}

const names_in<Input: Query>: List<Str> = format.names_of<Input, InQuery>()

pub Only<Wanted: Query, Paging: Query> is http.Input {
  source = :query

  fn read(request: http.Request, _name: Str) -> Only<Wanted, Paging> {
    (_, query) = request.target().cut('?')
    for sent in url.parse_query(query else "") {
      if not names_in<Wanted>.has(sent.name) and not names_in<Paging>.has(sent.name) {
        fail error.with_field(error.bad_request("this list takes no such name"), sent.name)
      }
    }

    Only {}
  }
}
