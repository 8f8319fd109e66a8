// The command. It reads the files and writes the results, and leaves the rest to pure modules.
import cli
import file_trees
import io
import system
import ./deal { Deal, is_coherent }
import ./deal_file
import ./packets { collate }
import ./pages { all_pages }
import ./plain_text
import ./printable
import ./progress { track }
import ./returns { Returns }

// Builds the signature pages for a deal, and a packet for each signer.
data Options {
  returned: cli.File?,  // the signed sheets that are back, each as a reference and a signer's id
  command: Command,
}

type Command =
  | check(deal: cli.File)                  // list who signs each page, and what's held up
  | show(deal: cli.File, document: Text?)  // print the signature pages, or one document's
  | build(deal: cli.File, Build)           // write the packets and the checklist
  | status(deal: cli.File)                 // list what's complete, and whom to chase

data Build {
  out: cli.File,  // a new or empty folder to put them in
}

Options is cli.Cli { returned as "--returned FILE", command as "COMMAND" }
Build is cli.Cli { out as "-o --out FOLDER" }

type Failure = bad_input(List<Text>) | write_failed(Text)

const unfinished_code: u8 = 1
const bad_input_code: u8 = 2
const write_failed_code: u8 = 3

fn read_deal(file: cli.File) -> Deal {
  claim if succeeds { is_coherent(result) }

  text = io.read_text(file.path()) catch e { fail Failure.bad_input([e.unquoted()]) }
  deal_file.parse(text) catch e {
    fail Failure.bad_input(e.lines.map(line => "{file.text()}: {line}"))
  }
}

fn read_returns(returned: cli.File?) -> Returns {
  file = returned else return Returns.new()
  text = io.read_text(file.path()) catch e { fail Failure.bad_input([e.unquoted()]) }
  returns.parse(text) catch e {
    (number, problem): (Size, Str) = match e {
      returns.BadLine(line) => (line.number, "expected a reference and a signer's id")
      returns.RunOnComment(line) =>
        (line.number, "a comment runs on into the next line, so end each line with LF or CR LF")
    }

    fail Failure.bad_input(["{file.text()}: line {number}: {problem}"])
  }
}

fn print(text: Str) {
  io.with_stdout(add => add(text)) catch e {
    fail Failure.write_failed("the output is incomplete: {e.reason}")
  }
}

fn check(file: cli.File, returned: cli.File?) -> Bool {
  deal = read_deal(file)
  pages = all_pages(deal, read_returns(returned))
  print(plain_text.overview(deal, pages))
  pages.any(page => page.is_held())
}

fn show(file: cli.File, returned: cli.File?, document: Text?) -> Bool {
  deal = read_deal(file)
  var pages = all_pages(deal, read_returns(returned))
  if document is some(id) {
    pages.retain(page => page.document == id)
    if pages.is_empty() {
      fail Failure.bad_input(["{file.text()}: no document has the id \"{id}\""])
    }
  }

  print(plain_text.signature_pages(deal, pages))
  pages.any(page => page.is_held())
}

fn build(file: cli.File, returned: cli.File?, out: Path) -> Bool {
  deal = read_deal(file)
  pages = all_pages(deal, read_returns(returned))
  packets = collate(pages)
  save_folder(out, printable.all_files(deal, pages, packets))
  print(plain_text.overview(deal, pages))
  print("Wrote {packets.size.with_noun("packet", "packets")} and the checklist.\n")
  pages.any(page => page.is_held())
}

fn status(file: cli.File, returned: cli.File?) -> Bool {
  deal = read_deal(file)
  progress = track(deal, read_returns(returned))
  print(plain_text.status(deal, progress))
  deal.documents.any((id, _) => not progress.complete.has(id))
}

// The folder appears whole or not at all. One that has files in it is refused, since an earlier
// draft's packets could be sent by mistake if they stayed, and signed pages lost if they didn't.
fn save_folder(folder: Path, files: [printable.File]) {
  options = system.TreeOptions {
    max_total_bytes: Size.largest(),
    mode: 0o666,
    allow_empty_target: true,
  }

  file_trees.save_tree_with(folder, options, tree => {
    for file in files { tree.add_file(file.name, add => add(file.contents)) }
  }) catch e {
    advice = if e.code == "exists" { ", so name a new or empty one" } else { "" }
    fail Failure.write_failed("can't write the --out folder: {e}{advice}")
  }
}

// Returns whether any of the command's pages is held up, or for `status`, still unsigned.
fn run(options: Options) -> Bool {
  match options.command {
    :check(file) => check(file, options.returned)
    :show(file, document) => show(file, options.returned, document)
    :build(file, folder) => build(file, options.returned, folder.out.path())
    :status(file) => status(file, options.returned)
  }
}

fn report(failure: Failure) -> u8 {
  match failure {
    :bad_input(lines) => {
      for line in lines { io.print_error("packets: {line}") }
      bad_input_code
    }
    :write_failed(line) => {
      io.print_error("packets: {line}")
      write_failed_code
    }
  }
}

fn main() -> u8 {
  options = cli.read<Options>("packets", reject_repeats: true) catch e { return cli.report(e) }
  is_unfinished = run(options) catch failure { return report(failure) }
  if is_unfinished { unfinished_code } else { 0 }
}
