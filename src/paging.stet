// The query that every paged list takes.
import server/http

pub type PageSize = Int where 1 <= it <= 200

// `cursor` is the previous page's `next`.
pub data Wanted { cursor: Text = "", limit: PageSize = 50 }
pub Wanted is http.Query
