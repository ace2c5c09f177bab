// What a list's query says about which page of it to send.
import server/http

pub type PageSize = Int where 1 <= it <= 100
pub data Page is http.Query { cursor: Text = "", limit: PageSize = 50 }
