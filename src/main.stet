import cli
import io
import ./parse { parse }
import ./plan { plan }
import ./printout { shows }
import ./report
import ./wording { is_read_from }

// Places the panels of a cutting ticket along a roll of fabric, keeping to its nap and matching its
// pattern at the seams. A ticket looks like this:
//
//   units cm
//   roll width 137 length 500
//   repeat along 32 across 34.25
//   nap yes
//   margin 1.5
//   panel back 60 x 70 facing up
//   panel seat 60 x 55 facing up
//   seam back.bottom to seat.top
data Options {
  ticket: cli.FileOrDash,  // the cutting ticket, or - for standard input
}

Options is cli.Cli { ticket as "TICKET" }

fn main() -> u8 {
  // Apart from help, all that's printed is one layout, and it's for the text that was read.
  claim never uses Stdout except [io.write_stdout, cli.read, cli.report]
  claim io.write_stdout.calls.size <= 1
  claim before io.write_stdout(printed) {
    any io.Reader.read_all(_, _) returned text {
      any plan(_, _) returned planned {
        is_read_from(planned.ticket, text) and shows(printed, planned)
      }
    }
  }

  // A refused ticket gets no layout, and success isn't reported without one.
  claim if result == 1 { io.write_stdout never called and io.print_error called }
  claim if result == 0 { io.write_stdout returned _ or cli.report called }

  options = cli.read<Options>("cutplan") catch e { return cli.report(e) }
  source = io.reader_or_stdin(options.ticket.path()).read_all() catch e {
    return io.report(2, "cutplan: {e}")
  }

  layout = plan(parse(source)) catch refusal {
    name = if options.ticket.file() is none { "<stdin>" } else { options.ticket.text() }
    io.print_error(refusal.explain(name, source))
    return 1
  }

  io.write_stdout(report.render(layout)) catch e {
    return io.report(3, "cutplan: the layout is incomplete: {e}")
  }

  0
}
