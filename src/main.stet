// blocklists --follows FILE [--ours FILE] [--csv] LIST...
//
// Loads the blocklists and the follow counts, shows them until the moderator quits, and then prints
// her shortlist.
import cli
import io
import screen_io { ScreenIo }
import system
import terminal
import extra/term_ui as ui
import ./app { App }
import ./blocklist { Blocklist }
import ./catalog { Catalog }
import ./families { Families, Threshold }
import ./follows { Follows }
import ./own_blocks { OwnBlocks }
import ./shortlist_csv
import ./shortlist_text
import ./view

// Browses blocklists, counting copied lists as one voice, and shows the follows each block would
// cut.
data Options {
  lists: ListFiles,  // blocklists, as CSV with a domain column or as a domain on each line
  follows: cli.File,  // local follows, as rows of domain,count
  ours: cli.File?,  // what this server blocks already, written as a list is
  similarity: Similarities,  // the share of domains that makes two lists copies (80 by default)
  csv: Bool,  // print the shortlist as CSV that Mastodon imports, with every domain suspended
}

type ListFiles = List<cli.File> where it.size > 0

// Only the last counts. It's a list because `main` refuses a repeat of any other option's value.
type Similarities = List<Threshold>

Options is cli.Cli {
  lists as "LIST",
  follows as "-f --follows FILE",
  ours as "--ours FILE",
  similarity as "--similarity PERCENT"
}

const default_similarity: Threshold = 80

// How long the program has to finish after a signal such as SIGTERM.
const time_to_stop = 5s

type Failure { message: LogLine }

fn bad_file(file: cli.File, problem: Str) -> Failure {
  Failure { message: "{file}: {system.unquoted_line(problem)}" }
}

fn read(file: cli.File) -> Text {
  io.read_text(file.path()) catch e { fail Failure { message: "{e}" } }
}

fn file_name(file: cli.File) -> Text { file.text().split('/').last() else file.text() }

// A list goes by its file's name, or by its whole path if another list has that name too.
fn list_name(file: cli.File, all: [cli.File]) -> Text {
  name = file_name(file)
  if all.count(other => file_name(other) == name) == 1 { name } else { file.text() }
}

fn load(options: Options) -> Catalog {
  counts = read(options.follows)
  local_follows = Follows.parse(counts) catch e { fail bad_file(options.follows, "{e}") }
  lists = options.lists.map(file => read_list(file, list_name(file, options.lists), counts))
  ours = if options.ours is some(file) {
    OwnBlocks { list: read_list(file, own_blocks.label, counts) }
  } else {
    OwnBlocks.empty()
  }

  similarity = options.similarity.last() else default_similarity
  Catalog.new(Families.of(lists, similarity), local_follows, ours)
}

fn read_list(file: cli.File, name: Str, follow_counts: Str) -> Blocklist {
  text = read(file)
  list = Blocklist.parse(name, text) catch e { fail bad_file(file, "{e}") }

  // The follows can have a domain column too, and would block every server in them.
  if text == follow_counts {
    fail bad_file(file, "these are the follows, and not a blocklist")
  }

  list
}

// Takes over the terminal, runs the view until it ends, and then puts the terminal back.
fn run_on_screen(edit app: App, catalog: Catalog) -> ui.Ending {
  (ending, received) = terminal.full_screen(time_to_stop, screen => with ScreenIo = screen.io() {
    ui.run(edit app, (edit draft, edit provider) => with ui.View = edit provider {
      view.show(edit draft, catalog)
    })
  })

  // If a signal stopped the program, it exits by that signal once main has returned.
  if received is some(signal) { Signals.exit_with_signal(signal) }
  ending
}

fn main() -> u8 {
  // Otherwise a second --follows or --ours would drop the first file.
  options = cli.read<Options>("blocklists", reject_repeats: true) catch e { return cli.report(e) }
  catalog = load(options) catch failure { return io.report(1, "blocklists: {failure.message}") }
  var app = App.new(catalog)

  // The screen goes to the terminal even if the shortlist is sent to a file.
  ending = terminal.take_over_output(() => run_on_screen(edit app, catalog)) catch e {
    return io.report(1, "blocklists: can't use the terminal: {e}")
  }

  // A shortlist that was abandoned mustn't reach a script that would act on it.
  if ending is :interrupted { return 130 }  // as a shell reports Ctrl-C

  report = if options.csv {
    shortlist_csv.report(app.shortlist, catalog)
  } else {
    shortlist_text.report(app.shortlist, catalog)
  }

  io.write_stdout(report) catch e {
    return io.report(1, "blocklists: can't print the shortlist: {e}")
  }

  0
}
