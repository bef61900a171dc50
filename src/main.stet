// addsup [--all] [FILE]
//
// Reads a study's figures, and prints values that fit them or a minimal set of them that conflict.
import cli
import io
import system
import ./audit
import ./meaning
import ./paper
import ./report

// Checks whether a study's rounded percentages and totals could all be true. It exits with 0 if
// they could, 1 if they conflict, and 2 if the study can't be read. A study has lines like these:
//
//     rounding half-up
//     size men = 120
//     percent yes = 45.2%
//     total spending = 12000 step 1000
//     yes + no = 100%
//     overall = average(men_rate by men, women_rate by women)
//     54 = men_rate of men
//
// The rounding line may be left out. Each figure is then assumed to be rounded to the nearest step,
// and an exact tie may have gone either way.
data Options {
  file: cli.FileOrDash?,  // the study, or standard input if it's left out
  all: Bool,              // report every separate conflict, and which figure could be its misprint
}

Options is cli.Cli { file as "FILE" }

table Exit    | code: u8 {
  consistent  | 0
  conflict    | 1
  bad_input   | 2
  output_lost | 3
}

fn read_source(options: Options) -> Text? {
  reader = io.reader_or_stdin(options.file?.path())
  reader.read_all().into_text()
}

fn complain(exit: Exit, message: Str) -> u8 {
  io.report(exit.code, "addsup: {system.unquoted_line(message)}")
}

fn main() -> u8 {
  // The harm: exit code 1 never accuses a file whose statements could all be true.
  claim if result == 1 {
    any paper.read(_) returned file {
      any accused: Set<Int> { not meaning.can_be_true(file.lines, accused) }
    }
  }

  // Nor does exit code 0 pass a file whose statements can't be, or one that wasn't read. Only
  // `--help` and the like give it with no file.
  claim result != 0 or cli.report called or any paper.read(_) returned file {
    every kept: Set<Int> { meaning.can_be_true(file.lines, kept) }
  }

  // That file is the whole of the input, and the report is the one for its verdict.
  claim paper.read.calls.size <= 1
  claim before paper.read(source) {
    any io.Reader.read_all(_) returned contents { source.bytes == contents }
  }

  claim before io.write_stdout(printed) {
    audit.find_all called or any paper.read(_) returned file {
      any audit.examine(examined) returned verdict {
        any report.describe(described, shown) returned words {
          identical(examined, file)
            and identical(described, file)
            and identical(shown, verdict)
            and printed == words
        }
      }
    }
  }

  // Only `--all` looks for more conflicts. It starts from that verdict, and reports what it finds.
  claim before audit.find_all(searched, first) {
    (any cli.read<Options>(_) returned asked { asked.all }) and any paper.read(_) returned file {
      any audit.examine(examined) returned verdict {
        identical(examined, file)
          and identical(searched, file)
          and verdict is :conflict(found)
          and found == first
      }
    }
  }

  claim before io.write_stdout(printed) {
    audit.find_all never called or any audit.find_all(searched, _) returned findings {
      any report.describe_all(described, shown) returned words {
        identical(described, searched) and identical(shown, findings) and printed == words
      }
    }
  }

  options = cli.read<Options>("addsup") catch e { return cli.report(e) }
  text = read_source(options) catch e { return complain(:bad_input, "{e}") }
  source = text else return complain(:bad_input, "the study isn't UTF-8 text")
  written = paper.read(source) catch e { return complain(:bad_input, "line {e.line}: {e.message}") }

  // An empty file is likelier to be a slip than a study with nothing wrong in it.
  if written.study.lines().is_empty() {
    return complain(:bad_input, "there are no printed figures or relationships to check")
  }

  answer = audit.examine(written)
  output = if options.all and answer is :conflict(first) {
    report.describe_all(written, audit.find_all(written, first))
  } else {
    report.describe(written, answer)
  }

  io.write_stdout(output) catch e {
    return complain(:output_lost, "the report is incomplete: {e}")
  }

  if answer is :consistent(_) { Exit.consistent.code } else { Exit.conflict.code }
}
