// bend-quotes [--subtotals] --shop FILE MAILBOX
//
// Prints a quote for each request in the mailbox, as soon as it has been read.
import cli
import io
import system
import extra/mbox
import ./mail
import ./quote
import ./report
import ./shop { Shop }

// Quotes setup and bending time for each bend request in a mailbox.
data Options {
  shop: cli.File,           // the shop's tool stations and rates, as JSON
  subtotals: Bool,          // end each group with its setup time and subtotal
  mailbox: cli.FileOrDash,  // the exported mbox file, or - for standard input
}

Options is cli.Cli { shop as "--shop FILE", mailbox as "MAILBOX" }

// The ways that a run can fail. Each one holds the message for the user.
type Failure = bad_input(Text) | lost_output(Text)

data Tally { quotes: Int = 0, to_check: Int = 0 }

fn load_shop(file: cli.File) -> Shop {
  source = io.read(file.path()) catch e { fail Failure.bad_input("{e}") }
  shop.parse(source) catch e { fail Failure.bad_input("{file}: {e.reason}") }
}

fn run(options: Options) -> Tally {
  the_shop = load_shop(options.shop)
  var file = io.reader_or_stdin(options.mailbox.path()) catch e { fail Failure.bad_input("{e}") }
  var messages = mbox.Reader.new(), tally = Tally {}
  messages.max_message_bytes = system.no_limit

  // A sender's own Content-Length could make the next request a part of theirs.
  messages.trusts_content_length = false

  loop {
    is_first = messages.offset() == 0
    next = messages.next(() => file.next()) catch e {
      fail Failure.bad_input("{options.mailbox}: {e}")
    }

    message = next else return tally
    if not (is_first and message.is_folder_data()) {
      print_quote(the_shop, message, options.subtotals, edit tally)
    }
  }
}

fn print_quote(the_shop: Shop, message: mbox.Message, has_subtotals: Bool, edit tally: Tally) {
  request = mail.read(message.bytes)
  made = quote.make(the_shop, request.parts)
  tally.quotes += 1
  warnings = report.warnings(request, made)
  if not (made.unreadable.is_empty() and warnings.is_empty()) { tally.to_check += 1 }

  gap = if tally.quotes == 1 { "" } else { "\n" }
  io.write_stdout(gap + report.text(tally.quotes, the_shop, request, made, has_subtotals)) catch e {
    fail Failure.lost_output("the output is incomplete: {e}")
  }
}

// Prints the message on standard error, with any control characters escaped, and returns the code.
fn finish(exit_code: u8, message: Str) -> u8 {
  io.report(exit_code, "bend-quotes: {system.unquoted_line(message)}")
}

fn main() -> u8 {
  options = cli.read<Options>("bend-quotes") catch e { return cli.report(e) }
  tally = run(options) catch failure {
    return match failure {
      :bad_input(message) => finish(2, message)
      :lost_output(message) => finish(3, message)
    }
  }

  quotes = tally.quotes.with_noun("quote", "quotes")
  if tally.to_check == 0 { return finish(0, quotes) }
  finish(1, "{quotes}, {tally.to_check} with unreadable parts or warnings")
}
