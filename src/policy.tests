import json

fn with_spam_ladder(ladder: Str) -> Text {
  `{"burst_window": "10m", "ladders": {"spam": ` + ladder + "}}"
}

test "a policy is read from JSON" {
  policy = Policy.parse(with_spam_ladder(`[{}, {"posting": "1d", "uploads": "permanent"}]`))
  ladder = policy.ladders["spam"]
  expect policy.burst_window == 10m
  expect ladder.size == 2 and ladder[0] == Step { sanction: Sanction {} }
  expect ladder[1].sanction.term(:posting) == :lasts(24h)
  expect ladder[1].sanction.term(:messaging) is none
  expect ladder[1].sanction.term(:uploads) == :permanent
}

test "a bad ladder is refused" {
  ladder = each(
    `[]`,
    `[{"postign": "1d"}]`,
    `[{"posting": "0s"}]`,
    `[{"posting": "-1d"}]`,
    `[{"posting": "soon"}]`,
    `[{}], "spam": [{}]`,
  )
  expect Policy.parse(with_spam_ladder(ladder)) fails json.Error { .. }
}

test "a rung's expiry is read beside its terms, and a term can still be null" {
  source = with_spam_ladder(`[{"expires_after": "90d", "posting": "1d"}, {"posting": null}]`)
  expect Policy.parse(source).ladders["spam"] == [
    Step { sanction: Sanction { posting: :lasts(24h) }, expires_after: 24h * 90 },
    Step { sanction: Sanction {}, expires_after: none },
  ]
}

test "an expiry has to be a length above zero" {
  value = each(`"permanent"`, `"0d"`, `"-1d"`, `"never"`, `""`, "null", "90", "false", "[]")
  expect Policy.parse(with_spam_ladder(`[{"expires_after": ` + value + "}]")) fails json.Error {
    path: "ladders.spam[0].expires_after",
    ..,
  }
}

test "a rung can't give a field twice, or misspell its expiry" {
  ladder = each(
    `[{"expires_after": "1d", "expires_after": "2d"}]`,
    `[{"posting": "1d", "posting": "2d"}]`,
    `[{"expire_after": "1d"}]`,
    `[{"sanction": {}}]`,
  )
  expect Policy.parse(with_spam_ladder(ladder)) fails json.Error { .. }
}

test "a burst window can be zero, but not negative or missing" {
  expect Policy.parse(`{"burst_window": "0s", "ladders": {}}`).burst_window == 0s
  expect Policy.parse(`{"burst_window": "-1m", "ladders": {}}`) fails json.Error { .. }
  expect Policy.parse(`{"ladders": {}}`) fails json.Error { .. }
}

test "a term is written in its largest whole unit" {
  text = each("7d", "36h", "90m", "1m30s", "permanent")
  expect Term.read(text) is some(term) and "{term}" == text
}

test "a term reads back from its text" (term: Term) { expect Term.read("{term}") == term }
