// The keys that tests press.

// Some are here twice, so that a short run often opens an ending and bookmarks something in it.
pub table Key   | typed: Str {
  space         | " "
  another_space | " "
  right         | "\x1b[C"
  enter         | "\r"
  down          | "\x1b[B"
  up            | "\x1b[A"
  left          | "\x1b[D"
  backspace     | "\x7f"
  home          | "\x1b[H"
  end           | "\x1b[F"
  page_up       | "\x1b[5~"
  page_down     | "\x1b[6~"
  tab           | "\t"
  sort          | "s"
  domains       | "1"
  shortlist     | "2"
  families      | "3"
  skipped       | "4"
  candidates    | "5"
  plus          | "+"
  minus         | "-"
  add_in_bulk   | "a"
  undo          | "u"
}

// So "5{Key.down}" is what a terminal sends for 5 and then Down.
pub Key is Shown {
  fn text(self) -> Text { @typed }
}

pub type Keys = List<Key> where it.size <= 30

// This is no Key, since it would end a run of generated ones.
pub const ctrl_c = "\x03"
