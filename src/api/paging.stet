// The query string of a long list.
import server/http

pub type PageSize = Int where 1 <= it <= 1_000

// `from` is the `next` of the page before.
pub data PageWanted { from: Text = "", limit: PageSize = 100 }
pub PageWanted is http.Query
