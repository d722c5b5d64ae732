// What the tests of several modules share.
import json
import time as times
import ./events { Appeal, Event, Move, Posts, Removed, Warned }
import ./ledger { Ledger, recorded }
import ./policy { Policy }
import ./report { Status }

pub const policy_json = `{"burst_window": "10m", "ladders": {`
  + `"spam": [{}, {"posting": "1d"}, {"posting": "7d", "messaging": "7d"}],`
  + `"abuse": [{"posting": "2d"}, {"posting": "permanent", "uploads": "30d"}]}}`

pub fn sample_policy() -> Policy { Policy.parse(policy_json) }

// The sample policy, in which a first strike for abuse lasts a year, and those for spam last this
// long. An empty length is left out.
pub fn expiring_policy_json(first: Str = "30d", second: Str = "90d", third: Str = "180d") -> Text {
  policy_json
    .replace(`{}`, `{"expires_after": "` + first + `"}`)
    .replace(`"1d"}`, `"1d", "expires_after": "` + second + `"}`)
    .replace(`"7d"}`, `"7d", "expires_after": "` + third + `"}`)
    .replace(`"2d"}`, `"2d", "expires_after": "365d"}`)
    .replace(`, "expires_after": ""`, "")
    .replace(`"expires_after": ""`, "")
}

pub fn expiring_policy() -> Policy { Policy.parse(expiring_policy_json()) }

// The time that's this long after the start of 2026.
pub fn at(offset: Duration) -> Moment { Moment.from_seconds(1_767_225_600) + offset }

pub fn day(number: Int) -> Moment { at(24h * number) }

// A post that's removed as soon as it's made.
pub fn removed(post: Str, time: Moment, category: Str = "spam", member: Str = "ann") -> Event {
  :removed(Removed { at: time, member, post, category, posted_at: time })
}

pub fn warned(take posts: Posts, time: Moment, member: Str = "ann") -> Event {
  :warned(Warned { at: time, member, posts })
}

pub fn warned_for(category: Str, take posts: Posts, time: Moment, member: Str = "ann") -> Event {
  :warned(Warned { at: time, member, posts, category })
}

pub fn granted(take posts: Posts, time: Moment, member: Str = "ann") -> Event {
  :appeal(Appeal { at: time, member, posts, outcome: :granted })
}

pub fn moved(take posts: Posts, category: Str, time: Moment, member: Str = "ann") -> Event {
  :appeal(Appeal { at: time, member, posts, outcome: :granted_in_part(Move { category }) })
}

pub fn denied(take posts: Posts, time: Moment, member: Str = "ann") -> Event {
  :appeal(Appeal { at: time, member, posts, outcome: :denied })
}

// Three spam incidents: a warning, then 1 day from day 2, and then 7 days from day 10.
pub fn three_strikes() -> List<Event> {
  [
    removed("a", day(0)),
    warned(["a"], day(1)),
    removed("b", day(2)),
    warned(["b"], day(3)),
    removed("c", day(10)),
  ]
}

pub fn ledger_of(log: [Event], policy: Policy = sample_policy()) -> Ledger { recorded(policy, log) }

pub fn log_text(log: [Event]) -> Text { log.map(event => json.encode(event)).join("\n") }

// Reads a time such as "03-01 09:00", which is in 2026 unless it begins with a year.
pub fn on(text: Str) -> Moment {
  dated = if text.size == "03-01 09:00".size { "2026-{text}" } else { "{text}" }
  times.parse(dated.replace(" ", "T") + ":00Z") else panic("it's a time")
}

pub fn removal(post: Str, category: Str, posted_at: Moment, at: Moment) -> Event {
  :removed(Removed { at, member: "ann", post, category, posted_at })
}

// A post that's removed an hour after it's made, and warned about an hour after that.
pub fn strike(post: Str, category: Str, made: Str, removed_at: Moment? = none) -> List<Event> {
  at = removed_at else (on(made) + 1h)
  [removal(post, category, on(made), at), warned([post], at + 1h)]
}

pub fn status_on(now: Str, log: [Event], policy: Policy = expiring_policy()) -> Status {
  ledger_of(log, policy).status("ann", on(now))
}
