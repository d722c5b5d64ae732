// These tests run the real main on a simulated machine.
import server/scenarios { CommandResult, run_command, start_command }
import ./samples { expiring_policy_json, granted, log_text, on, removal, strike }

const example_policy: [u8] = embed "../example/policy.json"
const example_log: [u8] = embed "../example/log.jsonl"

fn with_tool(scene: fn()) {
  scenarios.run(
    main,
    autostart: false,
    files: [("policy", example_policy), ("log", example_log)],
    scene,
  )
}

test "status shows one member or all, as of the chosen time" with scenarios {
  with_tool(() => {
    ann = run_command("status policy log ann --at 2026-03-11T00:00:00Z").stdout
    bob = run_command("status policy log bob --at 2026-03-11T00:00:00Z").stdout
    expect ann.contains("\n  posting: blocked until 2026-03-12T12:00:00Z\n")
    expect bob.starts_with("bob, as of 2026-03-11T00:00:00Z\n  Nothing is blocked.\n")
    expect run_command("status policy log --at 2026-03-11T00:00:00Z")
      == CommandResult { stdout: "{ann}\n{bob}" }
    expect run_command("status policy log ann --at 2026-03-11T09:00:00Z").stdout.contains(
      "\n  posting: blocked until 2026-03-11T12:00:00Z (shortened on appeal; in full, until 2026-03-12T12:00:00Z)\n"
    )
  })
}

test "status as JSON, with the log on standard input" with scenarios {
  with_tool(() => {
    expected = `{"member":"bob","at":"2026-03-11T00:00:00.000Z","blocked":[],"incidents":[`
      + `{"category":"spam","posts":["p5"],"rung":1,"sanction":{},`
      + `"imposed_at":"2026-03-10T15:00:00.000Z","warned_at":null,"expires_at":null,`
      + `"if_overturned":{"blocks":[],"other_posts":[],"next_offenses":[]}}],"next_offenses":[]}`
    expect run_command(
      "status policy - bob --json --at 2026-03-11T00:00:00Z",
      input: example_log.utf8_lossy(),
    ) == CommandResult { stdout: "{expected}\n" }
  })
}

test "expiries and next offenses as JSON, with no expiry in the sanction" with scenarios {
  with_tool(() => {
    scenarios.write_file("expiring", expiring_policy_json())
    told = run_command("status expiring log ann --json --at 2026-03-11T00:00:00Z").stdout
    expect told.contains(
      `"rung":2,"sanction":{"posting":"1d"},"imposed_at":"2026-03-03T12:00:00.000Z",`
        + `"warned_at":"2026-03-03T12:05:00.000Z","expires_at":"2026-06-01T08:00:00.000Z",`
    )
    expect told.contains(
      `[{"category":"spam","before":3,"after":2,"before_until":"2026-06-01T08:00:00.000Z",`
        + `"after_until":"2026-03-31T09:04:00.000Z"}]`
    )
    expect told.contains(
      `],"next_offenses":[{"category":"spam","rung":3,"until":"2026-06-01T08:00:00.000Z"}]}`
    )
    expect run_command("status policy log ann --json --at 2026-03-11T00:00:00Z").stdout
      .contains(`],"next_offenses":[{"category":"spam","rung":3,"until":null}]}`)
  })
}

test "appeal previews any set of a member's posts" with scenarios {
  with_tool(() => {
    expect run_command("appeal policy log ann p1 --at 2026-03-11T00:00:00Z").stdout
      == "If ann won an appeal against p1 at 2026-03-11T00:00:00Z:\n  no block would change\n"
    expected = `{"blocks":[{"feature":"posting","before":"2026-03-12T12:00:00.000Z","after":null}],`
      + `"other_posts":[],"next_offenses":[{"category":"spam","before":3,"after":2,`
      + `"before_until":null,"after_until":null}]}`
    expect run_command("appeal policy log ann p3 p4 --json --at 2026-03-11T00:00:00Z")
      == CommandResult { stdout: "{expected}\n" }
  })
}

test "input that's refused exits with 1, and prints no answer" with scenarios {
  with_tool(() => {
    expect run_command("appeal policy log ann p5 --at 2026-04-01T00:00:00Z")
      == CommandResult { exit_code: 1, stderr: "strikes: no post p5 by ann has been removed\n" }
    expect run_command(
      "status policy - ann --at 2026-04-01T00:00:00Z",
      input: example_log.utf8_lossy().replace("abuse", "puns"),
    )
      == CommandResult {
        exit_code: 1,
        stderr: "strikes: ann is held back by line 6 of the log: the policy has no ladder for puns\n",
      }

    scenarios.write_file("bad", `{"burst_window": "10m", "ladders": {"spam": []}}`)
    expect run_command("status bad log") == CommandResult {
      exit_code: 1,
      stderr: "strikes: bad: \"ladders.spam\": must have at least one rung\n",
    }
  })
}

test "a policy with a bad expiry is refused, by the name of its category" with scenarios {
  with_tool(() => {
    too_soon = `"ladders.spam": a rung's strikes can't expire sooner than a lower rung's`
    no_length = `must be a length above zero, such as "90d"`
    cases: List<(Text, Text)> = [
      (expiring_policy_json("90d", "30d", "180d"), too_soon),
      (expiring_policy_json("", "90d", "180d"), too_soon),
      (expiring_policy_json("30d", "", "180d"), too_soon),
      (expiring_policy_json("0d", "90d", "180d"), `"ladders.spam[0].expires_after": ` + no_length),
      (
        expiring_policy_json("30d", "90d", "permanent"),
        `"ladders.spam[2].expires_after": ` + no_length,
      ),
    ]
    for (source, problem) in cases {
      scenarios.write_file("bad", source)
      expect run_command("status bad log")
        == CommandResult { exit_code: 1, stderr: "strikes: bad: {problem}\n" }
    }
  })
}

test "expiries can be equal, or stop partway up a ladder" with scenarios {
  with_tool(() => {
    for source in [expiring_policy_json("90d", "90d", "90d"), expiring_policy_json("30d", "", "")] {
      scenarios.write_file("good", source)
      expect run_command("status good log").exit_code == 0
    }
  })
}

// Saves the example log with more lines at its end, from line 9 on, as the file "longer".
fn extend_log(lines: [Str]) {
  scenarios.write_file("longer", example_log.utf8_lossy() + lines.join("\n"))
}

test "lines that are listed twice change no answer" with scenarios {
  with_tool(() => {
    source = example_log.utf8_lossy()
    lines = source.lines()
    extend_log([lines[6].replace("}", `, "id": 71}`), lines[7]])
    usual = run_command("status policy log --at 2026-03-12T00:00:00Z").stdout
    expect run_command("status policy longer --at 2026-03-12T00:00:00Z")
      == CommandResult { stdout: usual }
  })
}

const p5_as_abuse =
  `{"type": "removed", "at": "2026-03-10T16:00:00Z", "member": "bob", "post": "p5",`
    + ` "category": "abuse", "posted_at": "2026-03-10T14:00:00Z"}`

test "a refused line about bob doesn't stop ann's answers" with scenarios {
  with_tool(() => {
    extend_log([p5_as_abuse])
    for (command, operands) in [("status", "ann"), ("appeal", "ann p3")] {
      usual = run_command("{command} policy log {operands} --at 2026-03-11T00:00:00Z").stdout
      expect run_command("{command} policy longer {operands} --at 2026-03-11T00:00:00Z")
        == CommandResult { stdout: usual }
    }
  })
}

test "a member who's held back gets no answer, from the time of the refused line" with scenarios {
  with_tool(() => {
    extend_log([p5_as_abuse])
    stderr = "strikes: bob is held back by line 9 of the log: post p5 is already removed\n"
    for command in ["status policy longer bob", "appeal policy longer bob p5"] {
      expect run_command("{command} --at 2026-03-11T00:00:00Z")
        == CommandResult { exit_code: 1, stderr }
    }

    for options in ["--at 2026-03-11T00:00:00Z", "--json --at 2026-03-11T00:00:00Z"] {
      ann = run_command("status policy log ann {options}").stdout
      expect run_command("status policy longer {options}")
        == CommandResult { exit_code: 1, stdout: ann, stderr }
    }

    both = run_command("status policy log --at 2026-03-10T15:30:00Z").stdout
    expect run_command("status policy longer --at 2026-03-10T15:30:00Z")
      == CommandResult { stdout: both }
  })
}

test "status for all gives each held member's earliest refused line, in order of line number"
    with scenarios {
  with_tool(() => {
    extend_log([
      p5_as_abuse.replace("T16", "T18"),
      p5_as_abuse.replace("bob", `cy\nx`).replace("T16", "T17"),
      p5_as_abuse.replace("abuse", "puns"),
    ])
    expect run_command("status policy longer --at 2026-03-11T00:00:00Z") == CommandResult {
      exit_code: 1,
      stdout: run_command("status policy log ann --at 2026-03-11T00:00:00Z").stdout,
      stderr: "strikes: cy\\x0ax is held back by line 10 of the log: post p5 is already removed\n"
        + "strikes: bob is held back by line 11 of the log: the policy has no ladder for puns\n",
    }
  })
}

const abusive_p1 =
  `{"type": "removed", "at": "2026-03-01T10:00:00Z", "member": "ann", "post": "p1",`
    + ` "category": "abuse", "posted_at": "2026-03-01T09:00:00Z"}`
    + "\n"
    + `{"type": "warned", "at": "2026-03-01T11:00:00Z", "member": "ann", "posts": ["p1"]}`

const p1_to_spam =
  `{"type": "appeal", "at": "2026-03-02T10:00:00Z", "member": "ann", "posts": ["p1"],`
    + ` "outcome": "granted_in_part", "category": "spam"}`

// Ann's status, when these lines follow the two about her abusive p1.
fn status_after(lines: [Text]) -> CommandResult {
  scenarios.write_file("expiring", expiring_policy_json())
  input = "{abusive_p1}\n{lines.join("\n")}"
  run_command("status expiring - ann --at 2026-03-06T00:00:00Z", input)
}

test "a line moves a post, and is passed over if it's listed twice" with scenarios {
  with_tool(() => {
    told = status_after([p1_to_spam])
    expect told.exit_code == 0
    expect told.stdout.contains("Incident 1: spam, rung 1, ruled 2026-03-01T10:00:00Z\n")
    expect status_after([p1_to_spam, p1_to_spam]) == told
  })
}

test "a move that's refused holds its member back, and is no repeat of one to another category"
    with scenarios {
  with_tool(() => {
    to_scam = p1_to_spam.replace("spam", "scam")
    removed_again = abusive_p1.lines()[0].replace("03-01T10", "03-05T10")
    cases: List<(List<Text>, Text)> = [
      ([to_scam], "3 of the log: the policy has no ladder for scam"),
      (
        [p1_to_spam.replace("spam", "abuse")],
        "3 of the log: post p1 is already in the category abuse",
      ),
      ([p1_to_spam, to_scam], "4 of the log: the policy has no ladder for scam"),
      ([p1_to_spam, removed_again], "4 of the log: post p1 is already removed"),
    ]
    for (lines, problem) in cases {
      expect status_after(lines)
        == CommandResult { exit_code: 1, stderr: "strikes: ann is held back by line {problem}\n" }
    }
  })
}

test "a move with no category refuses the whole log" with scenarios {
  with_tool(() => {
    for (field, problem) in [("", "is needed"), (`, "category": null`, "is null")] {
      expect status_after([p1_to_spam.replace(`, "category": "spam"`, field)])
        == CommandResult { exit_code: 1, stderr: "strikes: -: line 3: \"category\": {problem}\n" }
    }
  })
}

test "a granted or denied appeal ignores a category, even in telling a repeat" with scenarios {
  with_tool(() => {
    in_full = p1_to_spam.replace("granted_in_part", "granted")
    for category in [`"spam"`, `"scam"`, "null", "7"] {
      line = in_full.replace(`"spam"`, category)
      expect status_after([line, in_full])
        == CommandResult { stdout: "ann, as of 2026-03-06T00:00:00Z\n  Nothing is blocked.\n" }
      expect status_after([line.replace("granted", "denied")]) == status_after([])
    }
  })
}

test "a repeated appeal overturns a ruling that was made again at the same time" with scenarios {
  with_tool(() => {
    scenarios.write_file("expiring", expiring_policy_json())
    command = "status expiring - ann --at 2026-03-03T09:00:00Z"
    appeal = granted(["s1"], on("03-02 10:00"))
    log = strike("s1", "spam", "03-01 09:00")
      + [appeal, removal("s1", "abuse", on("03-01 09:00"), on("03-02 10:00"))]
    expect run_command(command, input: log_text(log)).stdout
      .contains("\n  posting: blocked until 2026-03-04T10:00:00Z\n")
    expect run_command(command, input: log_text(log + [appeal]))
      == CommandResult { stdout: "ann, as of 2026-03-03T09:00:00Z\n  Nothing is blocked.\n" }
  })
}

test "a line that's cut off refuses the whole log" with scenarios {
  with_tool(() => {
    extend_log([`{"type": "removed", "member": "bob"`])
    result = run_command("status policy longer ann")
    expect result.exit_code == 1 and result.stdout.is_empty()
    expect result.stderr.starts_with("strikes: longer: line 9: ")
  })
}

test "a missing file or a wrong command line exits with 2" with scenarios {
  with_tool(() => {
    expect run_command("status policy x")
      == CommandResult { exit_code: 2, stderr: "strikes: \"x\": no such file or folder\n" }
    expect run_command("appeal policy log ann").exit_code == 2
    expect run_command("status policy log --at soon").exit_code == 2
    expect run_command("--help").stdout.contains("usage")
  })
}

test "a reader that goes away ends the tool with 141" with scenarios {
  with_tool(() => {
    process = start_command("status policy log ann")
    process.close_output()
    expect process.wait_for_exit(1m) == 141
  })
}
