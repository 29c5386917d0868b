// The queries that ask for a page of a list. `from` is the `next` of the page before.
import server/http

type PageSize = Int where 1 <= it <= 200

// For a list whose caller may choose the size of a page.
pub data SizedPage is http.Query { from: Text = "", limit: PageSize = 50 }

// For a list whose pages have `fixed_page_size` entries. It ignores a `limit`.
pub data FixedPage is http.Query { from: Text = "" }

pub const fixed_page_size = 100
