// These tests run the real main on a fake terminal. Time is simulated, so waiting takes no time.
import random
import sockets { FakeSignals }
import system { FakeDisk, FakeEnv, FakeLog, FakeStdin, FakeStdout }
import unix { FakeTerminal }
import ./display { squeezed }
import ./keyboard { Key, Keys, ctrl_c }
import ./model { World }
import ./moderator { bookmarks_after, tour }
import ./samples { Label, exported, nested_lists }

fn disk_with_lists() -> FakeDisk {
  var disk = FakeDisk.new()
  disk.files["a.txt"] = copy "bad.example # spam\nodd.test\n".bytes
  disk.files["b.csv"] = copy "#domain,#public_comment\nbad.example,threats\n".bytes
  disk.files["follows.csv"] = copy "domain,count\neu.bad.example,7\nnotbad.example,40\n".bytes
  disk
}

with Env = FakeEnv { vars: Map(), arguments: ["--follows", "follows.csv", "a.txt", "b.csv"] },
  Fs, Disk = disk_with_lists(),
  Log = FakeLog.new(),
  Signals = FakeSignals.new(),
  Stdin = FakeStdin { input: [], stays_open: true },
  Stdout, Console = FakeStdout.new(),
  Terminal = FakeTerminal.new()

const csv_header = "#domain,#severity,#reject_media,#reject_reports,#public_comment,#obfuscate\n"

const bookmark_five = "5- " + "{Key.down} ".repeat(4)

const last_shortlist = """
  # Shortlist: 4 domains, which would cut 1,453 of 1,453 follows.
  bad.example     # 1 of 2 families (1 only silences), 1,413 follows lost: spam: lots
  eu.bad.example  # 1 of 2 families (1 only silences), 1 follow lost (already covered by bad.example): spam: lots
  z.example       # 1 of 2 families, 0 follows lost
  big.social      # 0 of 2 families, 40 follows lost
  """

// Each of these would act on a terminal: a title, the clipboard, a reset, a report, a bell, and
// text that runs backward.
const commands = ["\x1b]0;x\x07", "\x1b]52;c;eA==\x1b\\", "\x1bc", "\u{9b}6n", "\x07", "\u{202e}"]

// Random keys seldom stay on screen 5 for long enough to mix these.
const bulk_keys: List<Key> = [
  :add_in_bulk,
  :add_in_bulk,
  :undo,
  :space,
  :space,
  :down,
  :up,
  :sort,
  :plus,
  :minus,
]

fn write_file(name: Str, text: Str) { Fs.files[name] = copy text.bytes }

fn write_one_list(text: Str) {
  write_file("list", text)
  write_file("follows.csv", "other.example,3")
}

// Their reasons have odd spacing.
fn write_quoted_lists() {
  write_file(
    "A",
    """
      domain,severity,public_comment
      bad.example,suspend,"Spam.  Lots of it,  daily"
      loud.test,silence,"the ""bots"""
      tk,suspend,
      """,
  )
  write_file(
    "B",
    "bad.example # Spam. Lots of it, daily\neu.bad.example #   raids\nmüller.de # 差別",
  )
  write_file("follows.csv", "big.social,40\nbad.example,3")
}

// Returns the files' names.
fn write_lists(world: World) -> List<Text> {
  names = List.filled_by(world.lists.size, at => "{at}.txt")
  for at, text in world.list_texts() { write_file(names[at], text) }
  names
}

fn set_arguments(words: Str) { Env.arguments = words.words().map(word => Text(word)) }

// Types each burst of keys a second after the one before.
fn type_keys(bursts: [Text]) {
  run_as_written()  // If a q were lost, the program would rightly keep running.
  for at, burst in bursts { Stdin.after(1s * (at + 1), burst) }
}

// Returns what was written after the program left the terminal's alternate screen.
fn printed() -> Text {
  output = Stdout.out.utf8() else panic("the output isn't UTF-8")
  after_screen = output.split_text("\x1b[?1049l").last() else panic("there's always a part")
  after_screen
}

// Runs main with the follows and these arguments, and returns what it printed.
fn printed_by(arguments: Str, bursts: [Text]) -> Text {
  set_arguments("--follows follows.csv {arguments}")
  type_keys(bursts)
  expect main() == 0
  printed()
}

fn error_message() -> Text {
  expect main() == 1 and Stdout.out.is_empty()
  Log.lines.join("\n")
}

// Runs main, checks what it prints against the model, and returns what the keys bookmarked.
fn run_and_compare(
  world: World,
  keys: [Key],
  is_burst: Bool,
  is_csv: Bool = false,
) -> List<List<Label>> {
  Env.arguments = ["--follows", "follows.csv", "--similarity", "{world.similarity}"]
  write_file("follows.csv", world.follows_text())
  Env.arguments.append(write_lists(world))
  if not world.ours.is_empty() {
    write_file("ours.txt", world.ours_text())
    Env.arguments.extend(["--ours", "ours.txt"])
  }

  if is_csv { Env.arguments.push("--csv") }

  // The Space after q comes too late to count.
  typed = keys.map(key => Text(key.typed)) + ["q "]
  type_keys(if is_burst { [typed.join("")] } else { typed })
  expect main() == 0
  bookmarks = bookmarks_after(world, keys)
  if is_csv {
    expect printed() == world.csv_report(bookmarks)
  } else {
    expect printed().lines().map(squeezed) == world.report(bookmarks)
  }

  bookmarks
}

// The options

test "the options need the follows, a list, and a similarity that's a percentage" {
  words = each("a.txt", "-f follows.csv", "-f follows.csv --similarity 101 a.txt")
  set_arguments(words)
  expect main() == 2
}

test "a second --follows or --ours is a wrong option, in any spelling" {
  (words, option) = each(
    ("--follows f1 --follows f2 list", "--follows"),
    ("-f f1 --follows=f2 list", "--follows"),
    ("-ff1 list -f f2", "--follows"),
    ("--follows f1 --follows f1 list", "--follows"),
    ("--follows gone --follows f2 list", "--follows"),
    ("--follows f1 --ours o1 --ours o2 list", "--ours"),
    ("--ours=o1 list --follows f1 --ours=o1", "--ours"),
  )
  write_file("f1", "big.social,40")
  write_file("f2", "other.example,3")
  for name in ["list", "o1", "o2"] { write_file(name, "big.social # spam") }
  set_arguments(words)
  type_keys(["5aq"])
  expect main() == 2 and Stdout.out.is_empty()
  expect Log.lines.join("\n") == "blocklists: {option} was given twice (see --help)"
}

test "without --similarity, copies have to share 80%" {
  (shared, families) = each((80, "1 of 1 family"), (79, "2 of 2 families"))
  write_file("a.txt", List.filled_by(100, n => "s{n}.test\n").join(""))
  write_file("b.csv", List.filled_by(shared, n => "s{n}.test\n").join(""))
  type_keys(["{Key.enter} q"])
  expect main() == 0 and printed().contains("s0.test  # {families}")
}

test "--similarity decides which lists are copies" {
  Env.arguments.extend(["--similarity", "50"])
  type_keys(["{Key.enter} q"])
  expect main() == 0 and Stdout.out.contains("bad.example  # 1 of 1 family")
}

test "the last --similarity counts, and --csv may be given twice" {
  Env.arguments.extend(["--similarity", "90", "--similarity=50"])
  type_keys(["{Key.enter} q"])
  expect main() == 0 and printed().contains("bad.example  # 1 of 1 family")
  Env.arguments.extend(["--csv", "--csv"])
  type_keys(["{Key.enter} q"])
  expect main() == 0 and printed().starts_with(csv_header)
}

test "a --similarity that's no percentage is a wrong option, even if it isn't the last" {
  write_one_list("a.example")
  set_arguments("--follows follows.csv --similarity 101 --similarity 50 list")
  expect main() == 2 and Stdout.out.is_empty()
  expect Log.lines.join("\n").contains("--similarity")
}

// Loading the lists and my own blocks

test "a file that can't be read is named" {
  Env.arguments.push("gone.txt")
  expect error_message() == `blocklists: "gone.txt": no such file or folder`
}

test "a list that isn't UTF-8 is refused, and not read in part" {
  Fs.files["a.txt"].extend([0xff, '\n'])
  expect error_message().starts_with(`blocklists: "a.txt": `) and Log.lines[0].contains("UTF-8")
}

test "a list with no blocks is named" {
  write_file("b.csv", "")
  expect error_message().starts_with("blocklists: b.csv: no blocks found")
}

test "broken CSV is named, with its line" {
  write_file("b.csv", "domain,reason\nbad.example,spam,bots")
  expect error_message()
    == "blocklists: b.csv: a row has a different number of cells than the header, on line 2"
}

test "a comment above a CSV header doesn't make a word in a reason into a block" {
  write_one_list("# Exported today\ndomain,reason\nbad.example,\"raided\ngood.example\nin May\"")
  expect printed_by("list", ["5aq"]).lines()[1..]
    == ["bad.example  # 1 of 1 family, 0 follows lost: raided good.example in May"]
  expect not Stdout.out.contains(" skipped")
}

test "lists with the same file name go by their paths" {
  for path in ["x/a.txt", "x/c.txt"] { write_file(path, "ok.org") }
  Env.arguments.extend(["x/a.txt", "x/c.txt"])
  type_keys(["3", "q"])
  expect main() == 0
  expect Stdout.out.contains("x/a.txt")
    and Stdout.out.contains("c.txt")
    and not Stdout.out.contains("x/c.txt")
}

test "the follows are refused as a list, as when *.csv takes them in" {
  set_arguments("--follows follows.csv b.csv follows.csv")
  type_keys(["q"])
  expect error_message() == "blocklists: follows.csv: these are the follows, and not a blocklist"
}

test "the follows never get a voice, whatever they're called and wherever they're given" (
  seed: u64,
  place: u8,
) {
  world = World.from_seed(seed)
  header = each("", "domain,count\n", "\u{feff}#Domain,follows\r\n", "instance,count\n")
  name = each("follows.csv", "./follows.csv", "lists/copy.txt")
  var lists = write_lists(world)
  lists.insert(Int(place) % (lists.size + 1), name)
  Env.arguments = [Text("--follows"), "follows.csv"] + lists
  for path in ["follows.csv", "lists/copy.txt"] { write_file(path, world.follows_text(header)) }

  type_keys(["q"])
  expect error_message().starts_with("blocklists: {name}: ")
}

test "my own blocks are refused as a list would be" {
  (name, problem) = each(
    ("gone.txt", `"gone.txt": no such file or folder`),
    ("empty.txt", "empty.txt: no blocks found"),
    ("follows.csv", "follows.csv: these are the follows"),
    ("broken.csv", "broken.csv: a row has a different number of cells"),
  )
  write_file("empty.txt", "")
  write_file("broken.csv", "domain,reason\nbad.example,spam,bots")
  Env.arguments.extend(["--ours", name])
  expect error_message().starts_with("blocklists: {problem}")
}

test "my own blocks are refused if they have just a header" {
  write_one_list("a.example")
  write_file("ours.csv", "#domain,#severity")
  set_arguments("--follows follows.csv --ours ours.csv list")
  expect error_message().starts_with("blocklists: ours.csv: no blocks found")
}

test "my own blocks may be a list too, and a bookmark that I suspend is still printed" {
  Env.arguments.extend(["--ours", "a.txt"])
  type_keys(["{Key.enter} ", "q"])
  expect main() == 0 and Stdout.out.contains("Already suspended here, by bad.example.")
  expect printed().ends_with("\nbad.example  # 2 of 2 families, 7 follows lost: spam; threats\n")
}

// Loading the follows

test "a header alone says that there are no follows" {
  write_file("follows.csv", "domain,count")
  type_keys(["q"])
  expect main() == 0 and Stdout.out.contains("A block would cut 0 of 0 follows.")
}

test "the follows load whatever their header calls the count" {
  header = each("domain,connections", "domain,count(*)", "Remote domain,follows_2026")
  write_file("follows.csv", "{header}\nbad.example,3")
  type_keys(["q"])
  expect main() == 0 and Stdout.out.contains("A block would cut 3 of 3 follows.")
}

test "a header that isn't known is refused, with one that would do" {
  write_file("follows.csv", "site,fans\na.example,1")
  expect error_message().starts_with("blocklists: follows.csv: line 1: ")
  expect Log.lines[0].ends_with("(if this is a header, write it as domain,count)")
}

test "a first row that's neither a header nor a server's is refused" {
  header = each("domain,5", "localhost,many", "site,fans")
  write_file("follows.csv", "{header}\nbad.example,3")
  expect error_message().starts_with("blocklists: follows.csv: line 1: ")
}

test "the follows can't have a comment above their header" {
  write_file("follows.csv", "# Exported today\ndomain,count\nbad.example,3")
  expect error_message().starts_with("blocklists: follows.csv: line 1: ")
}

test "an empty follows file is refused" {
  write_file("follows.csv", each("", "\n\r\n", "\u{feff}"))
  type_keys(["q"])
  expect error_message().starts_with("blocklists: follows.csv: no follows found")
}

test "a bad follow count is named, with its line" {
  write_file("follows.csv", "a.example,1\nb.example,-2")
  expect error_message()
    == "blocklists: follows.csv: line 2: the count has to be a whole number from 0 up"
}

test "a row of totals in the follows is refused, with its line" {
  write_file("follows.csv", "domain,count\nbad.example,3\ngood.example,7\ntotal,10")
  type_keys(["q"])
  expect error_message().starts_with("blocklists: follows.csv: line 4: ")
}

test "a name with a joiner is refused in the follows, and not counted as another's" {
  write_file("follows.csv", "نامه\u{200c}ای.com,40")
  type_keys(["q"])
  expect error_message().starts_with("blocklists: follows.csv: line 1: that isn't a domain name")
}

// The terminal, and how a run ends

test "q quits, and the terminal is put back" {
  type_keys(["{Key.enter}", "q"])
  expect main() == 0 and Terminal.mode is :normal
  expect Stdout.out.contains("spam; threats")
}

test "Ctrl-C isn't a success, and prints no shortlist" {
  type_keys(["{Key.enter} {ctrl_c}"])
  expect main() == 130 and not Stdout.out.contains("# Shortlist")
}

test "the terminal is put back after SIGTERM" {
  run_as_written()  // If the signal were lost, the program would rightly keep running.
  Signals.after(1s, :term)
  _ = main()
  expect Terminal.mode is :normal and Signals.exit_signal == :term
}

test "a signal prints no shortlist" {
  type_keys(["{Key.enter} "])
  Signals.after(2s, each(:term, :hup))
  expect main() == 130 and Stdout.out.contains("★") and printed() == ""
}

test "with no terminal, the error says so" {
  Terminal.attached = false
  expect main() == 1 and Log.lines.any(line => line.contains("can't use the terminal"))
}

// The printed shortlist

test "the bookmarks are printed after the screen has closed" {
  type_keys(["{Key.enter} q"])
  expect main() == 0
  expect Stdout.out.ends_with("""
    # Shortlist: 1 domain, which would cut 7 of 47 follows.
    bad.example  # 2 of 2 families, 7 follows lost: spam; threats

    """)
}

test "what's printed is exactly what the keys bookmarked" (seed: u64, keys: Keys, is_burst: Bool) {
  _ = run_and_compare(World.from_seed(seed), keys, is_burst)
}

test "what's printed is right after any mix of a, u and Space on screen 5" (
  seed: u64,
  is_burst: Bool,
) {
  set_time_limit(120s)
  var rng = random.new(seed)
  keys = List.filled_by(20, _ => bulk_keys[rng.below(bulk_keys.size)])
  _ = run_and_compare(World.from_seed(seed), [Key.candidates, :minus] + keys, is_burst)
}

// Random keys seldom get this deep, or make so long a shortlist.
test "every name can be reached and bookmarked, and any one removed" (seed: u64, choice: u8) {
  set_time_limit(120s)
  world = World.from_seed(seed)
  names = world.names()
  removed = (names.size - 1) - Int(choice) % names.size
  removal = [Key.shortlist] + List.filled(removed, Key.down) + [Key.space]
  bookmarks = run_and_compare(world, [Key.sort, :sort] + tour(names, []) + removal, is_burst: true)
  expect bookmarks == names[..removed] + names[removed + 1..]
}

// The shortlist as CSV

test "with --csv, there's a row for each bookmark, and for no other name" (seed: u64, keys: Keys) {
  set_time_limit(120s)
  world = World.from_seed(seed)
  all_keys = [Key.sort, :sort] + tour(world.names(), []) + keys
  _ = run_and_compare(world, all_keys, is_burst: true, is_csv: true)
}

test "--csv quotes each reason as its list wrote it" {
  write_quoted_lists()
  expect printed_by("--csv A B", [bookmark_five, "q"]) == exported
}

test "of reasons that show as one, --csv has the first list's wording" {
  write_quoted_lists()
  expect printed_by("--csv B A", [bookmark_five, "q"]) == csv_header + """
    xn--mller-kva.de,suspend,false,false,差別,false
    bad.example,suspend,false,false,"Spam. Lots of it, daily",false
    eu.bad.example,suspend,false,false,"raids; Spam. Lots of it, daily",false
    loud.test,suspend,false,false,"the ""bots""",false
    tk,suspend,false,false,,false

    """
}

test "without --csv, the screens are the same and the reasons are tidied" {
  write_quoted_lists()
  keys: List<Text> = [bookmark_five, "2", "q"]
  as_csv = printed_by("--csv A B", keys)
  screens = Stdout.out[..Stdout.out.size - as_csv.size]
  Stdout.out.clear()
  plain = printed_by("A B", keys)
  expect Stdout.out == screens + plain.bytes
  expect plain.lines()[2]
    == "bad.example       # 2 of 2 families, 3 follows lost: Spam. Lots of it, daily"
}

test "both forms of the shortlist give the reasons in the order of the details" {
  for (name, text) in nested_lists { write_file(name, text) }
  write_file("follows.csv", "other.example,3")
  expect printed_by("A B C", ["5 q"]).lines()[1..]
    == ["eu.bad.example  # 2 of 2 families, 0 follows lost: two; one; four; three"]
  expect printed_by("--csv A B C", ["5 q"])
    == csv_header + "eu.bad.example,suspend,false,false,two; one; four; three,false\n"
}

test "--csv suspends a silenced domain, with all its comments and its name unhidden" {
  write_one_list(
    "#domain,#severity,#comment,#public_comment,#obfuscate\nbad.example,silence,seen in May,spam,true"
  )
  expect printed_by("--csv list", ["5 q"])
    == csv_header + "bad.example,suspend,false,false,spam; seen in May,false\n"
}

test "--csv never publishes my own reason" {
  write_quoted_lists()
  write_file("ours.txt", "big.social # my own reason")
  expect printed_by("--csv --ours ours.txt A B", ["s{Key.enter} ", "q"])
    == csv_header + "big.social,suspend,false,false,,false\n"
}

test "--csv publishes none of the counts in a shortlist that's given as a list" {
  write_one_list(last_shortlist.lines()[each(0, 1)..].join("\n"))
  expect printed_by("--csv list", ["5 {Key.down} {Key.down} {Key.down} q"]) == csv_header + """
    bad.example,suspend,false,false,spam: lots,false
    eu.bad.example,suspend,false,false,spam: lots,false
    z.example,suspend,false,false,,false
    big.social,suspend,false,false,,false

    """
}

test "--csv prints nothing with no bookmark, or after Ctrl-C" {
  (keys, exit_code) = each(("q", 0), (" {ctrl_c}", 130))
  write_quoted_lists()
  set_arguments("--follows follows.csv --csv A B")
  type_keys([keys])
  expect main() == exit_code and printed() == ""
}

// A stranger's text

test "a stranger's commands reach no screen, and add no line to the shortlist" {
  hostile = "from{commands.join("")}afar"
  write_file("{hostile}.txt", "bad.example # {hostile}\rok.org\n{hostile}")
  write_file("b.csv", "domain,reason\nbad.example,\"{hostile}\nok.org\"\n{hostile},")
  Env.arguments.extend(["{hostile}.txt", "--ours", "{hostile}.txt"])
  type_keys(["{Key.enter}", " ", "2", "3", "4", "5", "q"])
  expect main() == 0 and Stdout.out.contains("from\u{fffd}]0;x")
  for command in commands { expect not Stdout.out.contains(command) }
  expect printed().lines().map(line => line.cut(' ').0) == ["#", "bad.example"]
}

test "a stranger's commands don't reach the CSV, or add a line to it" {
  hostile = "from{commands.join("")}afar"
  write_file("a.txt", "bad.example # {hostile}")
  write_file("b.csv", "domain,reason\nbad.example,\"{hostile}\nok.org\"")
  Env.arguments.push("--csv")
  type_keys(["{Key.enter} q"])
  expect main() == 0 and printed().contains("from\u{fffd}]0;x")
  for command in commands { expect not Stdout.out.contains(command) }
  expect printed().lines().map(line => line.cut(',').0) == ["#domain", "bad.example"]
}

test "a stranger's commands don't reach the message about a list that's refused" {
  run_as_written()
  hostile = commands.join("")
  contents = each("{hostile}", "domain,{hostile},{hostile}\n", "domain\n\"a\"{hostile}")
  if each(true, false) { write_file("{hostile}.txt", contents) }
  Env.arguments.push("{hostile}.txt")
  expect not error_message().char_list().any(char => char.is_unsafe_to_print())
}
