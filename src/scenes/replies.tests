// Parts of a reply, in forms that are short to compare.
import server/scenarios { Reply }

// The code of a 409.
pub fn conflict(reply: Reply) -> Text? {
  if reply.status() == 409 { reply.text_at("error") } else { none }
}

// An error's status and code, as in "404 not_found".
pub fn refusal(reply: Reply) -> Text { "{reply.status()} {reply.text_at("error")}" }

pub fn listed(reply: Reply, list: Str) -> List<Text> {
  List.filled_by(reply.int_at("{list}.size"), i => reply.text_at("{list}.{i}"))
}

// Returns these fields of each item in a reply's list, as one line for each item.
pub fn rows(reply: Reply, list: Str, fields: [Str]) -> List<Text> {
  List.filled_by(reply.int_at("{list}.size"), i => {
    fields.map(field => reply.json_at("{list}.{i}.{field}").replace(`"`, "")).join(" ")
  })
}

// All three lists of a certificate, with each entry as in "taken_back 0-4 of 1 (400.00)".
pub fn entries(reply: Reply) -> List<Text> {
  ["lines", "taken_back", "held"].flat_map(list => {
    rows(reply, list, ["from", "to", "survey", "amount"]).map(row => {
      [from, to, survey, amount] = row.words().list() else panic("four fields were asked for")
      "{list} {from.without_trailing_zeros()}-{to.without_trailing_zeros()} of {survey} ({amount})"
    })
  })
}

pub fn sums(reply: Reply) -> Text {
  ["amount", "total", "retained", "due"].map(name => "{name} {reply.json_at(name)}").join(", ")
}
