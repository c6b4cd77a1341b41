import cli
import io
import printf
import ./design { Length }
import ./grid { BadSheet }
import ./plan { BadLines, Plan }
import ./report
import ./sheet
import ./solver { Blocked }
import ./spools { Spools }

// Prints a cutting list for a paraglider's lines, with every attachment point within tolerance.
//
// The design is CSV, in millimetres, with a row for each line of half the wing and these columns:
// name, parent, length, sew_bottom, sew_top, tolerance and mirrored. It may also have material, and
// fixed_cut: a cut that the line has to get, with both allowances in it. Leave that empty for the
// lines that are to be chosen.
//
// The sheet of materials is CSV too, with these columns: material, sew_bottom, sew_top, waste (the
// millimetres lost with each piece) and stock (in metres).
data Options {
  file: cli.FileOrDash,  // the design, or - for standard input
  step: Length,          // cut every line to a multiple of this many millimetres
  materials: cli.File?,  // a sheet of materials
}

Options is cli.Cli {
  file as "DESIGN", step as "--step MM", materials as "--materials FILE"
}

table Exit    | code: u8 {
  impossible  | 1
  bad_input   | 2
  output_lost | 3
}

// A name may hold a terminal's escape code.
fn complain(message: Str) {
  io.print_error("linecut: {printf.replace_control_chars(message)}")
}

fn warn(messages: [Text]) {
  for message in messages { complain("warning: {message}") }
}

fn stop(exit: Exit, message: Str) -> u8 {
  complain(message)
  exit.code
}

fn read_spools(file: cli.File?) -> Spools? {
  given = try file
  bytes = io.read(given.path()) catch e { fail BadSheet { message: "{e}" } }
  spools.parse(given.text(), bytes)
}

fn main() -> u8 {
  // A design that's refused or impossible gets no list.
  claim before io.with_stdout { Plan.new returned _ }
  claim every Plan.new(_, _) failed refusal {
    io.printed() == [] and result == if refusal is BadLines(_) { 2 } else { 1 }
  }

  // It gets no warning either.
  claim before warn(_) { Plan.new returned _ }

  // No line is listed past its usual limit unless it's fixed there, or a warning has named it.
  claim before io.with_stdout {
    every Plan.new(design, step) returned plan {
      any warn(given) returned _ {
        every at, cut in plan.cuts {
          design.allows_length(step, :usual, at, cut.finished.units)
            or given.has(report.limit_warning(design.lines[at], cut))
        }
      }
    }
  }

  // The list is of the plan for the design that was read, in the steps that were asked for.
  claim before Plan.new(planned, step) {
    (any sheet.parse(_, _) returned design { planned == design })
      and any cli.read<Options>(_, _, _, _, _) returned options { step == options.step }
  }

  // The same sheet of materials goes into the design and into the list.
  claim before sheet.parse(_, given) {
    any read_spools(_) returned spools { given == spools }
  }

  claim every Plan.new(design, step) returned plan {
    every sheet.parse(_, spools) returned _ {
      result == 3
        or (result == 0 and io.printed() == report.cutting_list(design, step, plan, spools).bytes)
    }
  }

  options = cli.read<Options>("linecut") catch e { return cli.report(e) }
  bytes = io.reader_or_stdin(options.file.path()).read_all() catch e {
    return stop(:bad_input, "{e}")
  }

  spools = read_spools(options.materials) catch e { return stop(:bad_input, e.message) }
  design = sheet.parse(bytes, spools) catch e { return stop(:bad_input, e.message) }
  plan = Plan(design, options.step) catch e {
    match e {
      BadLines(bad) => {
        for message in report.bad_lines(design, options.step, bad) { complain(message) }
        return Exit.bad_input.code
      }
      Blocked(blocked) => {
        for message in report.impossible_branches(design, options.step, blocked) {
          complain(message)
        }

        return stop(:impossible, "there's no cutting list; {report.advice(design)}")
      }
    }
  }

  // These come first, so that they're given even if only a part of the list gets out.
  warn(report.warnings(design, options.step, plan))

  output = report.cutting_list(design, options.step, plan, spools)
  io.with_stdout(add => add(output)) catch e {
    return stop(:output_lost, "the cutting list is incomplete: {e}")
  }

  0
}
