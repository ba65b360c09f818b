// formulas [FILE] [--page] [--format both|mathml|speech]
import cli
import io
import tasks
import ./pages/block { Block }
import ./pages/page
import ./pages/rows { Passage }
import ./problem { Problem }
import ./reading/reader
import ./sheet { Sheet, split }
import ./writing/mathml
import ./writing/speech
import ./writing/xml_reading

// Turns typewritten formulas into MathML and a sentence for reading aloud.
// Blank lines separate the formulas. With no FILE, it reads standard input.
data Options {
  file: cli.FileOrDash?,
  page: Bool,              // read notes as typed, with their sentences and lines of working
  format: Format = :both,  // what to write for each formula
}

Options is cli.Cli { file as "FILE", format as "-f --format" }

type Format = both | mathml | speech

table Outcome      | exit_code: u8 {
  converted        | 0
  formula_reported | 1
  input_unreadable | 2
  output_lost      | 3
}

// A formula that can't be read gets a placeholder, so that the others keep their places.
data Conversion { markup: Text, sentence: Text, report: Text? }

fn convert(sheet: Sheet) -> Conversion {
  claim xml_reading.is_balanced(result.markup)

  // A formula is either written out in full, or else reported.
  claim if reader.read_formula(sheet) returns row {
    result.report is none
      and xml_reading.read(result.markup).texts == mathml.printed(row)
      and result.sentence == speech.sentence(row)
  } else {
    result.report is not none
  }

  formula = reader.read_formula(sheet) catch problem { return placeholder(problem) }
  written(:formula(formula))
}

fn convert_block(sheet: Sheet) -> List<Conversion> {
  claim every conversion in result { xml_reading.is_balanced(conversion.markup) }

  passages = page.read_block(Block(sheet)) catch problem { return [placeholder(problem)] }
  passages.map(passage => written(passage))
}

fn written(passage: Passage) -> Conversion {
  claim xml_reading.is_balanced(result.markup)

  match passage {
    :formula(formula) => {
      sentence = speech.sentence(formula)
      Conversion { markup: mathml.write(formula, sentence), sentence, report: none }
    }
    :sentence(typed) => Conversion {
      markup: mathml.write_paragraph(typed),
      sentence: speech.paragraph(typed),
      report: none,
    }
  }
}

// A panic, such as running out of stack, costs only the block that it happens in.
fn contained(sheet: Sheet, work: concurrent fn(Sheet) -> List<Conversion>) -> List<Conversion> {
  tasks.isolated(() => work(sheet)) catch _ {
    [placeholder(Problem { at: sheet.start(), reason: :stopped })]
  }
}

fn placeholder(problem: Problem) -> Conversion {
  apology = "The formula at line {problem.at.line} could not be read."
  Conversion { markup: mathml.write_error(apology), sentence: apology, report: problem.report() }
}

fn Conversion.lines(self, format: Format) -> Text {
  match format {
    :both => "{@markup}\n{@sentence}\n"
    :mathml => "{@markup}\n"
    :speech => "{@sentence}\n"
  }
}

fn run(options: Options) -> Outcome {
  name = options.file?.file()?.text() else "stdin"
  bytes = read_input(options.file) catch e {
    io.print_error("formulas: {e}")
    return :input_unreadable
  }

  notes = bytes.utf8() else {
    io.print_error("formulas: {name} isn't UTF-8 text")
    return :input_unreadable
  }

  var outcome = Outcome.converted
  io.with_stdout(
    add => for sheet in split(notes) {
      conversions =
        contained(sheet, only => if options.page { convert_block(only) } else { [convert(only)] })

      for conversion in conversions {
        add(conversion.lines(options.format))
        if conversion.report is some(report) {
          io.print_error("{name}:{report}")
          outcome = :formula_reported
        }
      }
    }
  ) catch e {
    io.print_error("formulas: the output is incomplete: {e}")
    return :output_lost
  }

  outcome
}

fn read_input(file: cli.FileOrDash?) -> List<u8> {
  input = io.reader_or_stdin(file?.path())
  input.read_all()
}

pub fn main() -> u8 {
  options = cli.read<Options>("formulas") catch e { return cli.report(e) }
  run(options).exit_code
}
