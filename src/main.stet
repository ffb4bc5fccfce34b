// nomogram [FILE] [-o CARD.svg]
import cli
import io
import system
import ./card
import ./description
import ./problem { Problem }
import ./svg

// Draws a nomogram card, as SVG, from a description of a formula and its ranges.
data Options {
  file: cli.File?,  // the description, or standard input if there's none
  out: cli.File?,   // save the card here in place of printing it
}

Options is cli.Cli { file as "FILE", out as "-o --out CARD" }

type Failure = refused(Text) | read_failed(Text) | would_lose_description | write_failed(Text)

// Nothing is written unless a card was made, and no other card is drawn.
claim before io.save_or_print(_, _) { card.make returned _ and svg.draw returned _ }
claim before svg.draw(drawn) { last card.make returned made and identical(made, drawn) }
claim never uses files except [files.read, io.save_or_print]

fn check_description_is_kept(options: Options, input: [u8]) {
  is_replaced = would_replace(options, input) catch e { fail Failure.read_failed("{e}") }
  if is_replaced { fail Failure.would_lose_description }
}

fn would_replace(options: Options, input: [u8]) -> Bool {
  out = options.out else return false
  if options.file is some(file) and io.is_same_file(file.path(), out.path()) { return true }

  // A pipe doesn't say which file filled it, so this also goes by what the file holds.
  io.stat(out.path()) is some(stat)
    and stat.kind is :file
    and stat.size == input.size
    and io.read(out.path()) == input
}

fn run(options: Options) {
  // The card isn't saved over its description.
  claim before io.save_or_print(_, _) {
    options.file is none or options.out is none or io.is_same_file returned false
  }

  claim before io.save_or_print(_, _) { would_replace returned false }

  input = io.reader_or_stdin(options.file?.path()).read_all() catch e {
    fail Failure.read_failed("{e}")
  }

  check_description_is_kept(options, input)
  text = input.into_text() else fail Failure.read_failed("the description isn't UTF-8 text")
  made = card.make(description.parse(text)) catch Problem(e) { fail Failure.refused(e.message) }
  picture = svg.draw(made)
  io.save_or_print(options.out?.path(), add => add(picture)) catch e {
    fail Failure.write_failed("couldn't write the card: {e}")
  }
}

// Prints the message on standard error, with any control characters escaped, and returns the code.
fn report_error(exit_code: u8, message: Str) -> u8 {
  io.report(exit_code, "nomogram: {system.unquoted_line(message)}")
}

fn main() -> u8 {
  options = cli.read<Options>("nomogram") catch e { return cli.report(e) }
  run(options) catch failure {
    return match failure {
      :refused(message) => report_error(1, message)
      :read_failed(message) => report_error(2, message)
      :would_lose_description => report_error(2, "the card would replace its description")
      :write_failed(message) => report_error(3, message)
    }
  }

  0
}
