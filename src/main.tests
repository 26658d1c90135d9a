// Runs the real main on a simulated machine. The helpers here serve the tests in end_to_end/ too,
// and the tests here are of what all the commands share.
import server/scenarios { CommandResult, run_command, start_command }
import ./end_to_end/pieces { tune }

pub fn with_tool(scene: fn()) {
  scenarios.run(main, autostart: false, files: [("tune", tune)], scene)
}

pub fn prints(lines: Str) -> CommandResult { CommandResult { stdout: "{lines}\n" } }

pub const fold_warning: Text =
  "roadmap: the new line is folded afresh, so your repeats, jumps and signs may have changed\n"

pub fn prints_folded(lines: Str) -> CommandResult {
  CommandResult { ..prints(lines), stderr: fold_warning }
}

pub fn refuses(message: Str) -> CommandResult {
  CommandResult { exit_code: 2, stderr: "roadmap: {message}\n" }
}

test "input that can't be used is refused with the reason" with scenarios {
  with_tool(() => {
    expect run_command("play x") == refuses("\"x\": no such file or folder")
    expect run_command("play -", input: [0xff]) == refuses("- isn't UTF-8 text")
    expect run_command("play -", input: "A 1 1 1")
      == refuses("the piece has no line that begins with form:")
    expect run_command("play -", input: "\nA 1")
      == refuses("-:2:4: expected the beats in a bar, as a whole number from 1 up")
    expect run_command("play tune --form 'Intro :|'")
      == refuses("--form:1:7: this :| closes nothing")
    expect run_command("play tune --form 'Intro (D.S.)'")
      == refuses("a D.S. needs a (segno) before it")
    expect run_command("play tune --form Jam") == refuses("the piece lists no section called Jam")
    expect run_command("cut - --limit 8:00", input: "A 9223372036854775807 1 1\nform: |: A :|")
      == refuses("there are too many bars to number")
  })
}

test "a name with a combining mark is refused, wherever it's written" with scenarios {
  with_tool(() => {
    expect run_command("fold -", input: "Caf\u{e9}") == prints("Caf\u{e9}")

    // A decomposed é, and a syllable each of Devanagari and Thai.
    for name in ["e\u{301}", "\u{915}\u{93f}", "\u{e14}\u{e35}"] {
      wanted = "expected a section's name, which begins with a letter"
      expect run_command("fold -", input: name) == refuses("-:1:2: {wanted}")
      expect run_command("play tune --form {name}") == refuses("--form:1:2: {wanted}")
      expect run_command("play -", input: "{name} 1 4 120")
        == refuses("-:1:2: expected the bars, as a whole number from 1 up")
    }
  })
}

test "a reader that goes away ends the tool with 141" with scenarios {
  with_tool(() => {
    process = start_command("play tune")
    process.close_output()
    expect process.wait_for_exit(1m) == 141
  })
}
