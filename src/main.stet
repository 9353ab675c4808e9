// The command. Only this module reads files or prints.
import cli
import io
import system
import ./claim_texts
import ./inputs { Mistake }
import ./label_files
import ./nutrient_tables { NutrientTable }
import ./pages
import ./reports { Report }
import ./tolerances { Tolerance }

// Finds the lowest and highest share of each ingredient that a food's label allows.
data Options {
  label: cli.File,        // the ingredients, in order, and the nutrition figures
  nutrients: cli.File,    // a CSV table of what 100 g of each ingredient holds
  claims: List<Text>,     // judge a claim, such as "hazelnuts at least 13%"
  tolerance: Tolerance?,  // allow each nutrition figure this much either side, from 1% to 100%
}

Options is cli.Cli {
  label as "LABEL",
  nutrients as "TABLE",
  claims as "-c --claim CLAIM",
  tolerance as "--tolerance N%"
}

// The same command line, with any number of operands.
data LooseOptions { operands: List<Text>, claims: List<Text>, tolerance: Tolerance? }

LooseOptions is cli.Cli { operands as "OPERAND", claims as "-c --claim" }

// cli counts the operands before it reads a value, so it would blame them for `--tolerance 10 %`.
fn read_options() -> Options {
  cli.read<Options>("giveaway", reject_repeats: true) catch e {
    if e.reason is :too_many | :too_few {
      words = Env.args().map(arg => arg.text())
      _ = cli.parse<LooseOptions>("giveaway", words)
    }

    fail e
  }
}

table Exit    | code: u8 {
  answered    | 0
  no_recipe   | 1
  bad_input   | 2
  output_lost | 3
}

spec fn was_read(file: cli.File, text: Str) -> Bool {
  any io.read_text(path, _) returned contents { path == file.path() and contents == text }
}

fn answer(options: Options) -> Report {
  // The report is about the files that were named, and the claims and tolerance that were given.
  claim before NutrientTable.read(text) { was_read(options.nutrients, text) }
  claim before label_files.read_label(text, nutrients, tolerance) {
    was_read(options.label, text)
      and tolerance == options.tolerance
      and any NutrientTable.read returned read { identical(read, nutrients) }
  }

  claim before reports.report(label, claims, tolerance) {
    (any label_files.read_label returned read { read == label })
      and tolerance == options.tolerance
      and claims.size == options.claims.size
      and every at, text in options.claims { claim_texts.read_claim(text, label) == claims[at] }
  }

  claim if succeeds {
    any reports.report returned report { report == result }
  }

  label_text = io.read_text(options.label.path())
  nutrients = NutrientTable.read(io.read_text(options.nutrients.path()))
  label = label_files.read_label(label_text, nutrients, options.tolerance)
  claims = options.claims.map(text => claim_texts.read_claim(text, label))
  reports.report(label, claims, options.tolerance)
}

fn describe(mistake: Mistake, options: Options) -> Text {
  location = match mistake.location {
    :label => "{options.label.text()}"
    :label_line(number) => "{options.label.text()}, line {number}"
    :nutrients => "{options.nutrients.text()}"
    :nutrients_line(number) => "{options.nutrients.text()}, line {number}"
    :claim_text(text) => "the claim \"{text}\""
  }

  "{location}: {mistake.message}"
}

fn complain(exit: Exit, message: Str) -> u8 {
  io.report(exit.code, "giveaway: {system.unquoted_line(message)}")
}

fn main() -> u8 {
  // Nothing is printed but the report, and the exit code says whether a recipe fits.
  claim before io.with_stdout { answer returned _ }
  claim if answer failed _ { result == 2 }
  claim every answer returned report {
    result == 3
      or (io.printed() == pages.lay_out(report.sections).bytes
        and result == if report.label_fits { 0 } else { 1 })
  }

  options = read_options() catch e { return cli.report(e) }
  report = answer(options) catch e {
    return match e {
      Mistake(mistake) => complain(:bad_input, describe(mistake, options))
      io.Error(error) => complain(:bad_input, "{error.unquoted()}")
    }
  }

  text = pages.lay_out(report.sections)
  io.with_stdout(add => add(text)) catch e {
    return complain(:output_lost, "the output is incomplete: {e.text()}")
  }

  if report.label_fits { Exit.answered.code } else { Exit.no_recipe.code }
}
