// The `strikes` command, which drives the library.
import cli
import io
import json
import system
import ./events { Posts }
import ./ledger { Hold, Ledger }
import ./log_file
import ./policy { Policy }
import ./wording

// Works out members' warnings and restrictions from a policy and a moderation log.
data Options {
  at: Moment?,  // answer as of this time, such as 2026-03-01T12:00:00Z, and not now
  json: Bool,   // print one line of JSON for each answer
  command: Command,
}

type Command =
  | status(policy: cli.File, log: cli.FileOrDash, member: Text?)  // show one member, or all
  | appeal(policy: cli.File, log: cli.FileOrDash, member: Text, posts: Posts)  // preview an appeal

Options is cli.Cli { at as "--at TIME", command as "COMMAND" }

// Each case holds what the user is told.
type Failure = refused(Text) | held_back(List<Hold>) | read_failed(Text) | write_failed(Text)

fn load(policy_file: cli.File, log: cli.FileOrDash, now: Moment) -> Ledger {
  policy_source = io.read(policy_file.path()) catch e { fail Failure.read_failed("{e}") }
  log_source = io.reader_or_stdin(log.path()).read_all() catch e { fail Failure.read_failed("{e}") }
  rules = Policy.parse(policy_source) catch e {
    // The error's own text hides the keys of a map, and so wouldn't say which ladder is wrong.
    problem = if e.path.is_empty() { "{e}" } else { "\"{e.path}\": {e.reason}" }
    fail Failure.refused("{policy_file}: {problem}")
  }

  log_file.replay(rules, log_source, now) catch e { fail Failure.refused("{log}: {e}") }
}

fn status_output(forum: Ledger, member: Text?, now: Moment, as_json: Bool) -> Text {
  names: List<Text> = if member is some(name) {
    [name]
  } else {
    forum.member_names().filter(name => not forum.is_held_back(name))
  }

  answers = names.map(name => {
    status = forum.status(name, now) catch e { fail Failure.refused("{e}") }
    if as_json { "{json.encode(status)}\n" } else { wording.status_text(status) }
  })

  answers.join(if as_json { "" } else { "\n" })
}

fn appeal_output(forum: Ledger, member: Str, posts: Posts, now: Moment, as_json: Bool) -> Text {
  effect = forum.preview_appeal(member, posts, now) catch e { fail Failure.refused("{e}") }
  if as_json { "{json.encode(effect)}\n" } else { wording.appeal_text(member, posts, now, effect) }
}

fn run(options: Options) {
  now = options.at else Clock.now()
  var left_out = List<Hold>()
  output = match options.command {
    :status(rules, log, member) => {
      forum = load(rules, log, now)
      if member is none { left_out = forum.held_back() }
      status_output(forum, member, now, options.json)
    }
    :appeal(rules, log, member, posts) =>
      appeal_output(load(rules, log, now), member, posts, now, options.json)
  }

  io.with_stdout(add => add(output)) catch e {
    fail Failure.write_failed("the output is incomplete: {e}")
  }

  if not left_out.is_empty() { fail Failure.held_back(left_out) }
}

fn report_error(exit_code: u8, message: Str) -> u8 {
  io.report(exit_code, "strikes: {system.unquoted_line(message)}")
}

fn main() -> u8 {
  options = cli.read<Options>("strikes") catch e { return cli.report(e) }
  run(options) catch failure {
    return match failure {
      :refused(message) => report_error(1, message)
      :held_back(holds) => {
        for hold in holds { _ = report_error(1, hold.text()) }
        1
      }
      :read_failed(message) => report_error(2, message)
      :write_failed(message) => report_error(3, message)
    }
  }

  0
}
