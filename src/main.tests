import server/scenarios { CommandResult, run_command, write_file }

const course = """
  program entry
  exercise save
    task Save.
    goal save
      title Save
      skill saving
      when shows "Saved"
      hint Press F2.
  """

fn with_tool(scene: fn()) {
  files = [("good/course.txt", course), ("bad/course.txt", "program entry\nexercize save")]
  scenarios.run(main, autostart: false, files: files.map(x => (x.0, x.1.bytes)), scene)
}

test "check lists a course's exercises, or says what's wrong" with scenarios {
  with_tool(() => {
    expect run_command("check good") == CommandResult { stdout: "save: saving\n" }
    bad = run_command("check bad")
    expect bad.exit_code == 1 and bad.stderr.starts_with("coach: course.txt:2: expected one of")
    expect run_command("check absent").exit_code == 1
  })
}

test "report covers every record that it can read" with scenarios {
  with_tool(() => {
    write_file("ann", `{"visits":[{"exercise":"save","ending":"finished","skills":[]}]}`)
    write_file("bo", "[")
    reported = run_command("report good bo ann")
    expect reported.stdout == "ann: 1 of 1 exercise finished; the course is complete\n"
    expect reported.stderr.starts_with(`coach: "bo" isn't a learner's record`)
    expect reported.exit_code == 1
  })
}
