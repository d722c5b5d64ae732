import ./samples { day, expiring_policy, ledger_of, removed, three_strikes, warned }

test "a status in words" {
  expect status_text(ledger_of(three_strikes()[..3]).status("ann", day(2))) == """
    ann, as of 2026-01-03T00:00:00Z
      posting: blocked until 2026-01-04T00:00:00Z
      The next spam offense would be on rung 2 indefinitely.

      Incident 1: spam, rung 1, ruled 2026-01-01T00:00:00Z
        Posts: a
        Sanction: a warning only
        Warning: delivered 2026-01-02T00:00:00Z
        Strike: never expires
        If overturned:
          posting would be restored at once
          post b would be on rung 1, instead of 2
          the next spam offense would be on rung 1, instead of 2

      Incident 2: spam, rung 2, ruled 2026-01-03T00:00:00Z
        Posts: b
        Sanction: no posting for 1d
        Warning: not yet delivered
        Strike: never expires
        If overturned:
          posting would be restored at once

    """
}

test "a permanent block, and an appeal that would shorten it" {
  ledger =
    ledger_of([removed("x", day(0), "abuse"), warned(["x"], day(0)), removed("y", day(1), "abuse")])
  status = status_text(ledger.status("ann", day(1)))
  expect status.contains("  posting: blocked permanently\n")
  expect status.contains("Sanction: no posting permanently, no uploads for 30d\n")
  expect appeal_text("ann", ["y"], day(1), ledger.preview_appeal("ann", ["y"], day(1))) == """
    If ann won an appeal against y at 2026-01-02T00:00:00Z:
      posting would be blocked until 2026-01-03T00:00:00Z, instead of permanently
      uploads would be restored at once

    """
}

test "a status says when a strike expires, and from that very moment that it has" {
  ledger = ledger_of(three_strikes()[..2], expiring_policy())
  before = status_text(ledger.status("ann", day(30) - 1us))
  expect before.contains(
    "\n  The next spam offense would be on rung 2 until 2026-01-31T00:00:00Z.\n"
  )
  expect before.contains("\n    Strike: expires 2026-01-31T00:00:00Z\n")

  after = status_text(ledger.status("ann", day(30)))
  expect after.contains("\n    Strike: expired 2026-01-31T00:00:00Z\n")
  expect not after.contains("next spam offense")
}

test "a preview says until when the next offense would be on its rung" {
  log = three_strikes()[..4]
    + [removed("x", day(4), "abuse"), warned(["x"], day(4))]
    + [removed("y", day(5), "abuse"), warned(["y"], day(5))]
  (post, line) = each(
    (
      "a",
      "spam offense would be on rung 2 until 2026-02-02T00:00:00Z, instead of 3 until 2026-04-03T00:00:00Z",
    ),
    ("y", "abuse offense would be on rung 2 until 2027-01-05T00:00:00Z, instead of 2 indefinitely"),
    ("x y", "abuse offense would be on rung 1, instead of 2"),
    ("a b", "spam offense would be on rung 1, instead of 3 until 2026-04-03T00:00:00Z"),
  )
  posts = post.words().map(word => Text(word))
  effect = ledger_of(log, expiring_policy()).preview_appeal("ann", posts, day(6))
  expect appeal_text("ann", posts, day(6), effect).ends_with("\n  the next {line}\n")
}

test "a name can't forge a line" {
  expect status_text(ledger_of([]).status("eve\n  posting: blocked", day(0)))
    == "eve\u{fffd}  posting: blocked, as of 2026-01-01T00:00:00Z\n  Nothing is blocked.\n"
}
