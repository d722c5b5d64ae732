// What the moderators supply: a ladder of sanctions for each category of rule.
import format
import json { Json }
import time

pub type Feature = posting | messaging | uploads
pub Feature is Json

pub type Length = Duration where it > 0s

// How long a restriction lasts. Its text is a length, such as "12h" or "7d", or else "permanent".
pub type Term = lasts(Length) | permanent

pub Term is Shown {
  fn text(self) -> Text {
    match self {
      :lasts(length) => length_text(length)
      :permanent => "permanent"
    }
  }
}

pub Term is FromText {
  misfit = `must be a length above zero, such as "12h" or "7d", or "permanent"`

  fn read(text: Str) -> Term? {
    if text == "permanent" { return :permanent }
    :lasts(try Length.of(try time.parse_duration(text)))
  }
}

// What a rung imposes. Every rung brings a warning, so a sanction with no terms is just that.
pub data Sanction { posting: Term? = none, messaging: Term? = none, uploads: Term? = none }
pub Sanction is Json

pub fn Sanction.term(self, feature: Feature) -> Term? {
  match feature {
    :posting => @posting
    :messaging => @messaging
    :uploads => @uploads
  }
}

// A position on a ladder. A first offense is on rung 1.
pub type Rung = Int where it >= 1

// What the policy says of one rung. With no `expires_after`, its strikes never expire.
pub data Step { sanction: Sanction, expires_after: Length? = none }

// If a lower rung's strikes lasted longer, winning an appeal could make a strike last longer.
pub type Ladder = List<Step>
  where it.size >= 1, "must have at least one rung",
    every higher in 1..it.size { lasts_as_long(it[higher], it[higher - 1]) },
    "a rung's strikes can't expire sooner than a lower rung's"

fn lasts_as_long(step: Step, other: Step) -> Bool {
  length = step.expires_after else return true
  other.expires_after is some(other_length) and other_length <= length
}

// The most time that there can be between the first and the last post of a burst.
pub type BurstWindow = Duration where it >= 0s

pub data Policy { burst_window: BurstWindow, ladders: Map<Text, Ladder> }

// Writes a length in the largest unit that divides it.
fn length_text(length: Duration) -> Text {
  for (unit, suffix) in [(24h, "d"), (1h, "h"), (1m, "m")] {
    if length.round_down(unit) == length { return "{length / unit}{suffix}" }
  }

  time.format_duration(length)
}

// JSON has no form for a Duration, so the file's burst window is text.
data WindowText { length: BurstWindow }

WindowText is Shown {
  fn text(self) -> Text { length_text(@length) }
}

WindowText is FromText {
  misfit = `must be a length, such as "10m"`

  fn read(text: Str) -> WindowText? {
    WindowText { length: try BurstWindow.of(try time.parse_duration(text)) }
  }
}

data ExpiryText { length: Length }

ExpiryText is Shown {
  fn text(self) -> Text { length_text(@length) }
}

ExpiryText is FromText {
  misfit = `must be a length above zero, such as "90d"`

  fn read(text: Str) -> ExpiryText? {
    ExpiryText { length: try Length.of(try time.parse_duration(text)) }
  }
}

// In the file, a rung's expiry is written beside its terms. It can be left out, but can't be null.
data StepFile { sanction: format.Flat<Sanction>, expires_after: ExpiryText? = none }
StepFile is Json { null_is_none = false }

Step is StandIn {
  fn stand_in(self) -> StepFile {
    StepFile {
      sanction: format.Flat(@sanction),
      expires_after: @expires_after.map(length => ExpiryText { length }),
    }
  }

  fn from_stand_in(take file: StepFile) -> Step? {
    Step { sanction: file.sanction.value, expires_after: file.expires_after?.length }
  }
}

data PolicyFile { burst_window: WindowText, ladders: Map<Text, Ladder> }
PolicyFile is Json

// An unknown field is refused, since a misspelled feature would otherwise go unrestricted.
pub fn Policy.parse(source: [u8]) -> Policy fails json.Error {
  PolicyFile { burst_window, ladders } = json.decode_strict<PolicyFile>(source)
  Policy { burst_window: burst_window.length, ladders }
}
