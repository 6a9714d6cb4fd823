import server/scenarios { CommandResult, run_command }

const course = """
  program entry
  exercise save
    task Save.
    goal save
      title Save
      skill saving
      when shows "Saved"
      hint Press F2.
  """

fn with_tool(scene: fn()) {
  files = [("good/course.txt", course), ("bad/course.txt", "program entry\nexercize save")]
  scenarios.run(main, autostart: false, files: files.map(x => (x.0, x.1.bytes)), scene)
}

test "check lists a course's exercises, or says what's wrong" with scenarios {
  with_tool(() => {
    expect run_command("check good") == CommandResult { stdout: "save: saving\n" }
    bad = run_command("check bad")
    expect bad.exit_code == 1 and bad.stderr.starts_with("coach: course.txt:2: expected one of")
    expect run_command("check absent").exit_code == 1
  })
}
