// What every list route reads from its query.
import server/http

type PageSize = Int where 1 <= it <= 100

// `from` is the `next` of the page before.
pub data Paging { from: Text = "", limit: PageSize = 50 }
pub Paging is http.Query
