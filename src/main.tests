// These tests run the real main on a simulated machine.
import server/scenarios { CommandResult, check_all_or_nothing, read_file, run_command, write_file }
import ./samples { rotor }

const body_temperature_card: [u8] = embed "../test/body_temperature.svg"

fn with_tool(scene: fn()) {
  scenarios.run(main, autostart: false, files: [("rotor.txt", rotor), ("old.svg", "old")], scene)
}

test "a card is printed or saved, from a file or from standard input" with scenarios {
  with_tool(() => {
    printed = run_command("rotor.txt")
    expect printed.exit_code == 0 and printed.stderr == ""
    expect printed.stdout.starts_with("<svg ") and printed.stdout.ends_with("</svg>\n")
    expect run_command("", input: rotor) == printed
    expect run_command("rotor.txt -o old.svg") == CommandResult {}
    expect read_file("old.svg") == printed.stdout
  })
}

test "a refusal gives the reason, and harms no file" with scenarios {
  with_tool(() => {
    expect run_command("-o old.svg", input: "formula: y = a * b\na: 0 to 1") == CommandResult {
      exit_code: 1,
      stderr: "nomogram: a multiplies or divides, so its range can't include zero\n",
    }

    expect run_command("rotor.txt -o ./rotor.txt") == CommandResult {
      exit_code: 2,
      stderr: "nomogram: the card would replace its description\n",
    }

    expect read_file("old.svg") == "old" and read_file("rotor.txt") == rotor
  })
}

test "files that can't be used have their own exit codes" with scenarios {
  with_tool(() => {
    write_file("latin1.txt", [u8(0xb5)])
    expect run_command("latin1.txt")
      == CommandResult { exit_code: 2, stderr: "nomogram: the description isn't UTF-8 text\n" }
    expect run_command("x")
      == CommandResult { exit_code: 2, stderr: "nomogram: \"x\": no such file or folder\n" }
    expect run_command("rotor.txt -o nowhere/card.svg").exit_code == 3
    expect run_command("--help").stdout.contains("usage")
  })
}

test "whatever fails, the saved card is the old one or the new one" with scenarios {
  with_tool(() => check_all_or_nothing("rotor.txt -o old.svg"))
}

test "however a description is given, a file that holds its text is never replaced" with scenarios {
  with_tool(() => {
    write_file("copy.txt", rotor)
    source = each("rotor.txt", "./rotor.txt", "copy.txt", "")
    expect run_command("{source} -o {each("rotor.txt", "./rotor.txt")}".trim(), input: rotor)
      == CommandResult {
        exit_code: 2,
        stderr: "nomogram: the card would replace its description\n",
      }

    expect read_file("rotor.txt") == rotor
  })
}

test "a description that isn't UTF-8 is kept from its own card too" with scenarios {
  with_tool(() => {
    write_file("latin1.txt", [u8(0xb5)])
    expect run_command("latin1.txt -o latin1.txt") == CommandResult {
      exit_code: 2,
      stderr: "nomogram: the card would replace its description\n",
    }
  })
}

test "a file without the description's text is replaced, even one of its size" with scenarios {
  with_tool(() => {
    write_file("old.svg", "x".repeat(rotor.size))
    expect run_command(each("-o old.svg", "rotor.txt -o old.svg"), input: rotor) == CommandResult {}
    expect read_file("old.svg") == run_command("rotor.txt").stdout
  })
}

test "a scale that would double back or have a hole is refused, with the place" with scenarios {
  (input, trouble) = each(
    (
      "formula: rho = 1000 * (1 - (T + 288.9414) / (508929.2 * (T + 68.12963)) * (T - 3.9863)^2)\nT: 0 to 40 °C\nrho: kg/m³\n",
      "turns back at T ≈ 3.99",
    ),
    (
      "formula: y = a + T + 0.01 * exp(-(1000 * (T - 17.3))^2)\na: 0 to 10\nT: 5 to 40\n",
      "turns back at T ≈ 17.3",
    ),
    (
      "formula: k25 = k / (1 + 0.02 * (T - 25))\nk: 50 to 2000 µS/cm\nT: -30 to 40 °C\n",
      "has no value at T ≈ −25",
    ),
  )
  with_tool(() => {
    expect run_command("-o old.svg", input: input) == CommandResult {
      exit_code: 1,
      stderr: "nomogram: the part with T {trouble}, so T needs another range\n",
    }

    expect read_file("old.svg") == "old"
  })
}

test "a mark that can't be put on the card is refused, with the reason" with scenarios {
  (lines, reason) = each(
    (
      "mark pKa: 10.33, carbonate",
      "the mark 'carbonate' is off the scale of pKa, which runs from 3 to 10",
    ),
    ("mark pH: 13, lye", "the mark 'lye' is off the scale of pH, which runs from 1 to 12"),
    ("mark pka: 4.76, acetate", "pka has a mark, but isn't in the formula"),
    ("mark pKa: 4.76", "line 5: a mark needs a name, after its value and a comma"),
    ("mark pKa: 4.76, citrate\nmark pKa: 6.4, citrate", "line 6: pKa has the mark 'citrate' twice"),
  )
  with_tool(() => {
    expect run_command("-o old.svg", input: "{samples.plain_buffer}\n{lines}\n")
      == CommandResult { exit_code: 1, stderr: "nomogram: {reason}\n" }
    expect read_file("old.svg") == "old"
  })
}

test "a back-to-back card with a mark and an example is printed byte for byte" with scenarios {
  input = """
    formula: F = 1.8 * C + 32
    C: 0 to 40 °C
    F: °F
    mark C: 37, body
    example: C = 20
    card: 100 x 100
    """
  with_tool(() => {
    expect run_command("", input: input)
      == CommandResult { stdout: body_temperature_card.utf8_lossy() }
  })
}

test "a description with a comment and five known quantities is read from its file" with scenarios {
  five = """
    # Five known quantities, read from a named file.
    formula: y = a * b * c / (d * e)
    a: 1 to 3
    b: 1 to 3
    c: 1 to 3
    d: 1 to 3
    e: 1 to 3
    card: A4
    """
  with_tool(() => {
    write_file("five.txt", five)
    expect run_command("five.txt -o card.svg") == CommandResult {}
    expect read_file("card.svg") is some(card) and card.count(`<g class="scale"`) == 6
  })
}

test "a description that's refused at any stage leaves no card behind" with scenarios {
  six_ranges = "a: 1 to 2\nb: 1 to 2\nc: 1 to 2\nd: 1 to 2\ne: 1 to 2\nf: 1 to 2"
  long_marks = ["a", "b", "y"].map(name => "mark {name}: 5, the small swinging rotor").join("\n")
  (input, reason) = each(
    (
      "formula: c = (A - B) * D\nA: 0.1 to 2\nB: 0 to 0.05\nD: 1 to 100\n",
      "mixes a sum with a product",
    ),
    ("formula: y = a * b * c * d * e * f\n{six_ranges}\n", "1 to 5 quantities"),
    ("formula: y = a * (T - 20)\na: 1 to 10\nT: 0 to 40\n", "reaches zero"),
    ("{samples.plain_sum}\ncard: A6\n{long_marks}\n", "wider card"),
    ("{samples.fahrenheit}\ntolerance: 5%\n", "can be zero"),
  )
  with_tool(() => {
    refused = run_command("-o card.svg", input: input)
    expect refused.exit_code == 1 and refused.stdout == "" and refused.stderr.contains(reason)
    expect read_file("card.svg") is none
  })
}

test "a card that can't be written gives the reason, and leaves no card behind" with scenarios {
  with_tool(() => {
    failed =
      run_command("-o nowhere/card.svg", input: "formula: y = a * b\na: 1 to 10\nb: 2 to 5\n")
    expect failed.exit_code == 3
      and failed.stdout == ""
      and failed.stderr.contains("couldn't write")
    expect read_file("nowhere/card.svg") is none
  })
}
