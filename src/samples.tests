// What the tests of several modules share.
import ./policy { Policy }

pub const policy_json = `{"burst_window": "10m", "ladders": {`
  + `"spam": [{}, {"posting": "1d"}, {"posting": "7d", "messaging": "7d"}],`
  + `"abuse": [{"posting": "2d"}, {"posting": "permanent", "uploads": "30d"}]}}`

pub fn sample_policy() -> Policy { Policy.parse(policy_json) }

// The time that's this long after the start of 2026.
pub fn at(offset: Duration) -> Moment { Moment.from_seconds(1_767_225_600) + offset }

pub fn day(number: Int) -> Moment { at(24h * number) }
