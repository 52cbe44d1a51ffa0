// Refusals that put a question to the secretary.
import server/http

// `?confirm=true` answers that they want to go ahead.
pub data Confirmation is http.Query { confirm: Bool = false }
