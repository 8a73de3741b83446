// Tables that are kept as JSON.

import chunkcount { Table }
import json

// README.md's table, with this JSON for each of its two `one_of`s.
fn outages_with(first: Str, second: Str) -> Text {
  `{"start":"up","counters":["outages"],"spans":["outage"],"rows":[`
    + `{"from":"up","on":{"one_of":`
    + first
    + `},"to":"down",`
    + `"actions":[{"add":["outages",1]},{"open":"outage"}]},`
    + `{"from":"up","on":"other","to":"up","actions":[]},`
    + `{"from":"down","on":{"one_of":`
    + second
    + `},"to":"down","actions":[]},`
    + `{"from":"down","on":"other","to":"up","actions":[{"close":"outage"}]}`
    + `],"endings":[]}`
}

test "letters aren't taken for base64" {
  expect json.decode_strict<Table>(outages_with(`"ACGT"`, `"ACGT"`)) fails json.Error { .. }
}
