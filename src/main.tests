// These tests run the real main on a simulated machine.
import server/scenarios { CommandResult, run_command, start_command }

const header = "bee,treatment,pattern,exit\n"

fn with_tool(scene: fn()) {
  scenarios.run(main, autostart: false, files: [("in", header + "a,uv,0,10\na,uv,90,110\n")], scene)
}

test "it reads a file or standard input" with scenarios {
  with_tool(() => {
    from_file = run_command("in")
    expect from_file == CommandResult { stdout: from_file.stdout }
    expect from_file.stdout.contains("\nuv: n = 1 bee (2 flights)\n  No significant preference.\n")
    expect run_command("", input: header + "a,uv,0,10\na,uv,90,110\n") == from_file
    expect run_command("-", input: header + "a,uv,0,10\na,uv,90,110\n") == from_file
  })
}

test "--alpha sets what's significant" with scenarios {
  input = header + "a,uv,0,10\nb,uv,90,100\nc,uv,355,5\n"
  with_tool(() => {
    expect run_command("", input: input).stdout.contains("No significant preference.")
    expect run_command("--alpha 0.1", input: input).stdout.contains("Mean heading: 10.0°")
    for level in ["0", "1", "5", "nan"] { expect run_command("in --alpha {level}").exit_code == 2 }
  })
}

test "--shuffles and --seed reach the comparison" with scenarios {
  input = header + List.filled_by(20, bee => "{bee},t{bee % 2},0,{bee * 10}\n").join("")
  with_tool(() => {
    output = run_command("--shuffles 99 --seed -7", input: input).stdout
    expect output.contains("(seed -7)") and output.contains("t0 vs t1       100  ")
    expect run_command("in --shuffles 0").exit_code == 2
  })
}

test "a mistake in the table exits with 1, and prints no results" with scenarios {
  with_tool(() => {
    expect run_command("", input: header + "a,uv,0,10\nb,uv,0,\n")
      == CommandResult { exit_code: 1, stderr: "headings: line 3: exit is empty\n" }
    expect run_command("", input: header + "a,uv,0,10\na,green,0,20\n") == CommandResult {
      exit_code: 1,
      stderr: `headings: line 3: bee "a" is in treatment "green", but on line 2 it's in "uv". `
        + "Each bee needs its own name and one treatment\n",
    }
  })
}

test "a missing file exits with 2" with scenarios {
  with_tool(() => {
    expect run_command("x")
      == CommandResult { exit_code: 2, stderr: "headings: \"x\": no such file or folder\n" }
  })
}

test "a reader that goes away ends the tool with 141" with scenarios {
  with_tool(() => {
    process = start_command("in")
    process.close_output()
    expect process.wait_for_exit(1m) == 141
  })
}
