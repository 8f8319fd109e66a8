// The command. It reads the deal file and writes the results, and leaves the rest to pure modules.
import cli
import io
import ./deal { Deal }
import ./deal_file
import ./pages { all_pages }
import ./plain_text

// Builds the signature pages for a deal, and a packet for each signer.
type Command =
  | check(deal: cli.File)                  // list who signs each page, and what's held up
  | show(deal: cli.File, document: Text?)  // print the signature pages, or one document's

Command is cli.Cli

type Failure = bad_input(List<Text>) | write_failed(Text)

const held_up_code: u8 = 1
const bad_input_code: u8 = 2
const write_failed_code: u8 = 3

fn read_deal(file: cli.File) -> Deal {
  text = io.read_text(file.path()) catch e { fail Failure.bad_input([e.unquoted()]) }
  deal_file.parse(text) catch e {
    fail Failure.bad_input(e.lines.map(line => "{file.text()}: {line}"))
  }
}

fn print(text: Str) {
  io.with_stdout(add => add(text)) catch e {
    fail Failure.write_failed("the output is incomplete: {e.reason}")
  }
}

fn check(file: cli.File) -> Bool {
  deal = read_deal(file)
  pages = all_pages(deal)
  print(plain_text.overview(deal, pages))
  pages.any(page => page.is_held())
}

fn show(file: cli.File, document: Text?) -> Bool {
  deal = read_deal(file)
  var pages = all_pages(deal)
  if document is some(id) {
    pages.retain(page => page.document == id)
    if pages.is_empty() {
      fail Failure.bad_input(["{file.text()}: no document has the id \"{id}\""])
    }
  }

  print(plain_text.signature_pages(deal, pages))
  pages.any(page => page.is_held())
}

// Each command returns whether any of its pages is held up.
fn run(command: Command) -> Bool {
  match command {
    :check(file) => check(file)
    :show(file, document) => show(file, document)
  }
}

fn report(failure: Failure) -> u8 {
  match failure {
    :bad_input(lines) => {
      for line in lines { io.print_error("packets: {line}") }
      bad_input_code
    }
    :write_failed(line) => {
      io.print_error("packets: {line}")
      write_failed_code
    }
  }
}

fn main() -> u8 {
  command = cli.read<Command>("packets") catch e { return cli.report(e) }
  is_held_up = run(command) catch failure { return report(failure) }
  if is_held_up { held_up_code } else { 0 }
}
