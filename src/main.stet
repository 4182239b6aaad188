// excerpt [--natural] [--length N] PAGE WORD...
import cli
import io
import system
import extra/mime
import ./excerpt
import ./selection { Allowance }
import ./visible
import ./words { Query }

// Prints a short HTML excerpt of a page, with the search words highlighted.
data Options {
  page: cli.FileOrDash,     // an HTML file, or - for standard input
  words: Words,             // what to search for
  length: Allowance = 240,  // the most characters of visible text
  natural: Bool,            // ignore filler, and match word forms and "quoted phrases"
}

type Words = List<Text> where it.size > 0

Options is cli.Cli { page as "PAGE", words as "WORD", length as "-n --length N" }

// Whatever is printed has only an excerpt's own tags, and fits the length that was asked for.
claim before Console.print(line) {
  any cli.read<Options>(_, _, _, _, _) returned options { visible.fits(line, options.length) }
}

// It's the excerpt of the page that was read, with that length.
claim before Console.print(line) {
  any excerpt.make(source, _, allowance) returned html {
    line == html.text()
      and read_source(_) returned source
      and any cli.read<Options>(_, _, _, _, _) returned options { allowance == options.length }
  }
}

// Apart from --help, there's no other way to standard output.
claim never uses Stdout except [Console.print, cli.read, cli.report]

fn read_source(page: cli.FileOrDash) -> Text {
  bytes = io.reader_or_stdin(page.path()).read_all()
  mime.decode_web_page_strict(bytes, "")
}

fn report(exit_code: u8, message: Str) -> u8 {
  io.report(exit_code, "excerpt: {system.unquoted_line(message)}")
}

fn main() -> u8 {
  claim Console.print.calls.size <= 1

  options = cli.read<Options>("excerpt") catch e { return cli.report(e) }
  typed = options.words.join(" ")
  parsed = if options.natural { Query.parse_natural(typed) } else { Query.parse(typed) }
  query = parsed else return report(2, "the search has no words in it")
  source = read_source(options.page) catch e { return report(1, "can't read the page: {e}") }
  Console.print(excerpt.make(source, query, options.length).text())
  0
}
