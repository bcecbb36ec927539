// lot-tracer RECORDS CLOSURES [--places FILE] [--recall | --lot NAME...] [--brief]
//
// Reads the dealer's files, and prints which lots of oysters are fit to ship, or which shipments to
// recall. Only this module uses ports.
import cli
import io
import system
import zone { Zone }
import ./closures_file
import ./places_file { Places }
import ./records_file
import ./report
import ./selection
import ./sheet { Problem }
import ./shipments
import ./tracing { Findings }

// Nothing is printed as a report unless the files were read and traced without a mistake.
claim before io.with_stdout(_) { tracing.trace returned _ }
claim never uses Stdout except [io.with_stdout, cli.read, cli.report]

claim before report.summary(findings, _) {
  last tracing.trace returned traced and identical(findings, traced)
}

// A recall has each shipment that was held or barred, once, and no other.
claim before report.recall_list(findings, recalled, _) {
  last tracing.trace returned traced
    and identical(findings, traced)
    and is_permutation(
      recalled,
      traced.shipments.filter(it => it.restriction is :held(_) | :barred),
    )
}

// Reports each lot of oysters as cleared, held or barred.
data Options {
  records: cli.File,   // CSV with the columns time,event,lot,from,tank[,customer,amount]
  closures: cli.File,  // CSV with the columns bed,from,through,purify_hours
  places: cli.File?,   // refuse beds and tanks that aren't in this CSV, with the columns kind,name
  lots: List<Text>,    // report just this lot, and trace what led to its verdict
  recall: Bool,        // list the shipments that were held or barred, in place of the lots
  brief: Bool,         // leave out the histories
} where not recall or lots.is_empty(), "--recall can't be used with --lot"

Options is cli.Cli {
  records as "RECORDS", closures as "CLOSURES", places as "--places FILE", lots as "--lot NAME"
}

// The ways that a run can fail. Each one holds the message for the user.
type Failure = invalid(Text) | cannot_start(Text) | write_failed(Text)

fn read_file(file: cli.File) -> Text {
  io.read_text(file.path()) catch e { fail Failure.cannot_start("{e}") }
}

fn mistake_in(file: cli.File, problem: Problem) -> Failure {
  :invalid("{file.text()}:{problem.line}: {problem.message}")
}

fn read_places(file: cli.File) -> Places {
  text = read_file(file)
  places_file.read(text) catch problem { fail mistake_in(file, problem) }
}

fn run(options: Options) {
  // With a list of places, there's no report unless it has every bed and tank in the other files.
  claim before io.with_stdout(_) {
    options.places is none
      or (last places_file.read returned listed
        and last records_file.read returned read
        and last closures_file.read returned by_bed
        and tracing.names_only_listed(read, by_bed, listed))
  }

  local = zone.local(system.time_zone()) catch e { fail Failure.cannot_start("{e}") }
  places = options.places.map(file => read_places(file))
  (records, closures) = (read_file(options.records), read_file(options.closures))
  findings = tracing.trace(records, closures, places, local, Clock.now()) catch e {
    match e {
      :records(problem) => fail mistake_in(options.records, problem)
      :closures(problem) => fail mistake_in(options.closures, problem)
    }
  }

  {
    if options.recall {
      print_recall(findings, options, local)
    } else {
      print_lots(findings, options, local)
    }
  } catch io.Error(e) {
    fail Failure.write_failed("the report is incomplete: {e.text()}")
  }
}

fn print_lots(findings: Findings, options: Options, local: Zone) {
  lots = selection.chosen_lots(findings, options.lots) catch unknown {
    fail Failure.invalid("the records have no lot named {unknown.name}")
  }

  io.with_stdout(add => {
    add(report.summary(findings, lots))
    if options.brief { return }
    for lot in lots {
      add("\n")
      if options.lots.is_empty() {
        add(report.lot_history(findings, lot, local))
      } else {
        add(report.lot_lineage(findings, lot, local))
      }
    }
  })
}

fn print_recall(findings: Findings, options: Options, local: Zone) {
  recalled = shipments.to_recall(findings.shipments)
  io.with_stdout(add => {
    add(report.recall_list(findings, recalled, local))
    if options.brief { return }
    for shipment in recalled {
      add("\n")
      add(report.explanation(findings, shipment, local))
    }
  })
}

// Prints the message on standard error, with any control characters escaped, and returns the code.
fn report_error(exit_code: u8, message: Str) -> u8 {
  io.report(exit_code, "lot-tracer: {system.unquoted_line(message)}")
}

fn main() -> u8 {
  options = cli.read<Options>("lot-tracer") catch e { return cli.report(e) }
  run(options) catch failure {
    return match failure {
      :invalid(message) => report_error(1, message)
      :cannot_start(message) => report_error(2, message)
      :write_failed(message) => report_error(3, message)
    }
  }

  0
}
