// Ways to read a reply.
import server/scenarios { Reply }

pub fn refusal(reply: Reply) -> (Int, Text) { (reply.status(), reply.text_at("error")) }

pub fn status_and_body(reply: Reply) -> (Int, Text) { (reply.status(), reply.body) }

// Returns the reply's fields as JSON, with a space between them.
pub fn fields(reply: Reply, names: [Str]) -> Text {
  names.map(name => reply.json_at(name)).join(" ")
}

pub fn hearings_in(page: Reply) -> List<Text> {
  List.filled_by(page.int_at("hearings.size"), i => {
    (title, status) = (page.text_at("hearings.{i}.title"), page.text_at("hearings.{i}.status"))
    "{title} {page.int_at("hearings.{i}.hearing")} {status}"
  })
}
