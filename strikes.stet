// Turns a forum's moderation log into warnings and restrictions. Start with `Ledger`, or with
// `replay` for a whole log. README.md has the rules, and an example.
pub module

import ./src/block
import ./src/events
import ./src/ledger
import ./src/log_file
import ./src/policy
import ./src/report

pub type Ledger = ledger.Ledger
pub type Hold = ledger.Hold
pub type Refusal = ledger.Refusal

// What the moderators supply.
pub type Policy = policy.Policy
pub type BurstWindow = policy.BurstWindow
pub type Ladder = policy.Ladder
pub type Step = policy.Step
pub type Sanction = policy.Sanction
pub type Term = policy.Term
pub type Length = policy.Length
pub type Feature = policy.Feature
pub type Rung = policy.Rung

// What a log holds.
pub type Event = events.Event
pub type Removed = events.Removed
pub type Warned = events.Warned
pub type Appeal = events.Appeal
pub type Outcome = events.Outcome
pub type Move = events.Move
pub type Id = events.Id
pub type Posts = events.Posts
pub type BadLine = log_file.BadLine

// What a member is told.
pub type End = block.End
pub type Status = report.Status
pub type Blocked = report.Blocked
pub type IncidentReport = report.IncidentReport
pub type NextOffense = report.NextOffense
pub type AppealEffect = report.AppealEffect
pub type BlockChange = report.BlockChange
pub type RungChange = report.RungChange
pub type NextRungChange = report.NextRungChange

// Returns the ledger as it was at `now`, from a log that has one event in JSON on each line. A line
// that's refused holds back its member, and one that isn't well formed refuses the whole log.
pub fn replay(take rules: Policy, log: [u8], now: Moment) -> Ledger fails BadLine {
  log_file.replay(rules, log, now)
}
