import cli
import io
import ./parse { parse }
import ./plan { plan }
import ./report

// Places the panels of a cutting ticket along a roll of fabric, keeping to its nap and matching its
// pattern at the seams. A ticket looks like this:
//
//   units cm
//   roll width 137 length 500
//   repeat along 32 across 34.25
//   nap yes
//   margin 1.5
//   panel back 60 x 70 facing up
//   panel seat 60 x 55 facing up
//   seam back.bottom to seat.top
data Options {
  ticket: cli.FileOrDash,  // the cutting ticket, or - for standard input
}

Options is cli.Cli { ticket as "TICKET" }

fn main() -> u8 {
  options = cli.read<Options>("cutplan") catch e { return cli.report(e) }
  source = io.reader_or_stdin(options.ticket.path()).read_all() catch e {
    return io.report(2, "cutplan: {e}")
  }

  layout = plan(parse(source)) catch refusal {
    name = if options.ticket.file() is none { "<stdin>" } else { options.ticket.text() }
    io.print_error(refusal.explain(name, source))
    return 1
  }

  io.write_stdout(report.render(layout)) catch e {
    return io.report(3, "cutplan: the layout is incomplete: {e}")
  }

  0
}
