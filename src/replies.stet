// What a `router.change_then` handler returns: the id of the row that its reply is read from.
import server/http

pub type Changed = http.Noted<(), Int>

pub fn changed(id: Int) -> Changed { http.Noted { note: (), reply: id } }
