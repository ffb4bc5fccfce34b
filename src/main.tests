// These tests run the real main on a simulated machine.
import server/scenarios { CommandResult, check_all_or_nothing, read_file, run_command, write_file }
import ./samples { rotor }

fn with_tool(scene: fn()) {
  scenarios.run(main, autostart: false, files: [("rotor.txt", rotor), ("old.svg", "old")], scene)
}

test "a card is printed or saved, from a file or from standard input" with scenarios {
  with_tool(() => {
    printed = run_command("rotor.txt")
    expect printed.exit_code == 0 and printed.stderr == ""
    expect printed.stdout.starts_with("<svg ") and printed.stdout.ends_with("</svg>\n")
    expect run_command("", input: rotor) == printed
    expect run_command("rotor.txt -o old.svg") == CommandResult {}
    expect read_file("old.svg") == printed.stdout
  })
}

test "a refusal gives the reason, and harms no file" with scenarios {
  with_tool(() => {
    expect run_command("-o old.svg", input: "formula: y = a * b\na: 0 to 1") == CommandResult {
      exit_code: 1,
      stderr: "nomogram: a multiplies or divides, so its range can't include zero\n",
    }

    expect run_command("rotor.txt -o ./rotor.txt") == CommandResult {
      exit_code: 2,
      stderr: "nomogram: the card would replace its description\n",
    }

    expect read_file("old.svg") == "old" and read_file("rotor.txt") == rotor
  })
}

test "files that can't be used have their own exit codes" with scenarios {
  with_tool(() => {
    write_file("latin1.txt", [u8(0xb5)])
    expect run_command("latin1.txt")
      == CommandResult { exit_code: 2, stderr: "nomogram: the description isn't UTF-8 text\n" }
    expect run_command("x")
      == CommandResult { exit_code: 2, stderr: "nomogram: \"x\": no such file or folder\n" }
    expect run_command("rotor.txt -o nowhere/card.svg").exit_code == 3
    expect run_command("--help").stdout.contains("usage")
  })
}

test "whatever fails, the saved card is the old one or the new one" with scenarios {
  with_tool(() => check_all_or_nothing("rotor.txt -o old.svg"))
}

test "however a description is given, a file that holds its text is never replaced" with scenarios {
  with_tool(() => {
    write_file("copy.txt", rotor)
    source = each("rotor.txt", "./rotor.txt", "copy.txt", "")
    expect run_command("{source} -o {each("rotor.txt", "./rotor.txt")}".trim(), input: rotor)
      == CommandResult {
        exit_code: 2,
        stderr: "nomogram: the card would replace its description\n",
      }

    expect read_file("rotor.txt") == rotor
  })
}

test "any other file is replaced, even one of the description's size" with scenarios {
  with_tool(() => {
    write_file("old.svg", "x".repeat(rotor.size))
    expect run_command(each("-o old.svg", "rotor.txt -o old.svg"), input: rotor) == CommandResult {}
    expect read_file("old.svg") == run_command("rotor.txt").stdout
  })
}

test "a scale that would double back or have a hole is refused, with the place" with scenarios {
  (input, trouble) = each(
    (
      "formula: rho = 1000 * (1 - (T + 288.9414) / (508929.2 * (T + 68.12963)) * (T - 3.9863)^2)\nT: 0 to 40 °C\nrho: kg/m³\n",
      "turns back at T ≈ 3.99",
    ),
    (
      "formula: y = a + T + 0.01 * exp(-(1000 * (T - 17.3))^2)\na: 0 to 10\nT: 5 to 40\n",
      "turns back at T ≈ 17.3",
    ),
    (
      "formula: k25 = k / (1 + 0.02 * (T - 25))\nk: 50 to 2000 µS/cm\nT: -30 to 40 °C\n",
      "has no value at T ≈ −25",
    ),
  )
  with_tool(() => {
    expect run_command("-o old.svg", input: input) == CommandResult {
      exit_code: 1,
      stderr: "nomogram: the part with T {trouble}, so T needs another range\n",
    }

    expect read_file("old.svg") == "old"
  })
}

test "a mark that can't be put on the card is refused, with the reason" with scenarios {
  (lines, reason) = each(
    (
      "mark pKa: 10.33, carbonate",
      "the mark 'carbonate' is off the scale of pKa, which runs from 3 to 10",
    ),
    ("mark pH: 13, lye", "the mark 'lye' is off the scale of pH, which runs from 1 to 12"),
    ("mark pka: 4.76, acetate", "pka has a mark, but isn't in the formula"),
    ("mark pKa: 4.76", "line 5: a mark needs a name, after its value and a comma"),
    ("mark pKa: 4.76, citrate\nmark pKa: 6.4, citrate", "line 6: pKa has the mark 'citrate' twice"),
  )
  with_tool(() => {
    expect run_command("-o old.svg", input: "{samples.plain_buffer}\n{lines}\n")
      == CommandResult { exit_code: 1, stderr: "nomogram: {reason}\n" }
    expect read_file("old.svg") == "old"
  })
}
