// The command: reads a CSV, and prints or saves the chart.
import cli
import csv
import io
import system
import ./amounts { DecimalMark }
import ./chart
import ./cycles { Cycle }
import ./ledger { ColumnNames, Ledger }
import ./openings { Opening }
import ./sample
import ./tiles { Tile }

// Loads a CSV of dates and amounts into a bakery mixer, and draws its walk across the floor as SVG.
// With no FILE, it reads standard input.
data Options {
  file: cli.FileOrDash?,
  out: cli.File?,  // save to this file, and don't print
  cycle: Cycle?,  // what one turn of the beater stands for; if it's left out, each is tried
  title: Text = "Where the Mixer Walked",  // the chart's heading
  date_column: Text?,  // the header of the column of dates
  amount_column: Text?,  // the header of the column of amounts
  decimal: DecimalMark?,  // the amounts' decimal mark; with comma, 1.200 is twelve hundred
  open: Text?,  // when the shop is open, as in "Tue-Fri 07:00-17:00, Sat 08:00-13:00"
  shut: Text?,  // its holidays, as in 2025-12-25,2025-08-04..2025-08-17
  tile: Text?,  // what a tile of the floor stands for, as in 2500 or 2.5, to compare two charts
  sample: Bool,  // write a made-up year of takings as CSV, to try this on
}

Options is cli.Cli {
  file as "FILE",
  out as "-o --out",
  cycle as "--cycle",
  date_column as "--date-column NAME",
  amount_column as "--amount-column NAME",
  decimal as "--decimal",
  open as "--open DAYS",
  shut as "--shut DATES",
  tile as "--tile AMOUNT"
}

// Each case holds the message for the user.
type Failure = bad_data(Text) | bad_request(Text) | write_failed(Text)

// The input is refused if it's the file that --out names, even by way of standard input.
fn read_input(options: Options) -> List<u8> {
  input = if options.file?.path() is some(path) {
    io.open(path)
  } else {
    io.open_stdin() else return io.read_stdin()
  }

  if options.out is some(out)
      and io.stat(out.path()) is some(existing)
      and existing.is_same_file(input.stat()) {
    fail Failure.bad_request("--out would overwrite the input")
  }

  input.read_all()
}

fn read_ledger(options: Options, opening: Opening) -> Ledger {
  input = read_input(options) catch io.Error(e) { fail Failure.bad_request("{e}") }

  // Dates and amounts are ASCII, so a column of names in another encoding does no harm.
  columns = ColumnNames { date: options.date_column, amount: options.amount_column }
  ledger.parse(input.utf8_lossy(), columns, options.decimal, opening) catch e {
    fail Failure.bad_data(match e {
      ledger.Problem(problem) => problem.message()
      csv.ParseError(error) => "{error}"
    })
  }
}

fn draw_chart(options: Options, opening: Opening, tile: Tile?) -> Text {
  if options.cycle == :week and opening.days_a_week() == 1 {
    fail Failure.bad_request("--cycle week needs two open days or more")
  }

  rows = read_ledger(options, opening)
  if options.cycle == :day and not rows.has_times() {
    fail Failure.bad_data("--cycle day needs times of day, as in 2026-03-14 09:30")
  }

  chart.draw(rows, options.cycle, options.title, tile) catch problem {
    fail Failure.bad_request(problem.message())
  }
}

fn run(options: Options) {
  if options.sample and options.file is not none {
    fail Failure.bad_request("--sample reads no FILE")
  }

  opening = Opening.parse(options.open, options.shut) catch problem {
    fail Failure.bad_request(problem.message())
  }

  tile = options.tile.map(written => Tile.parse(written)) catch problem {
    fail Failure.bad_request(problem.message())
  }

  output = if options.sample { sample.year() } else { draw_chart(options, opening, tile) }
  io.save_or_print(options.out?.path(), add => add(output)) catch e {
    fail Failure.write_failed("{e}")
  }
}

fn report_error(exit_code: u8, message: Str) -> u8 {
  io.report(exit_code, "mixer: {system.unquoted_line(message)}")
}

fn main() -> u8 {
  options = cli.read<Options>("mixer") catch e { return cli.report(e) }
  run(options) catch failure {
    return match failure {
      :bad_data(message) => report_error(1, message)
      :bad_request(message) => report_error(2, message)
      :write_failed(message) => report_error(3, message)
    }
  }

  0
}
