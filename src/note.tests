import ./samples { Labels, named, spelled }

test "any note that's written is read past" (counts: (Size, Size, Size, Size), wider: Labels?) {
  (voices, family_count, only_silencing, lost) = counts
  note = Note {
    support: Support { voices, family_count, only_silencing },
    lost,
    covered_by: wider.map(labels => named(spelled(labels))),
  }

  for reasons in ["", "spam", "3 raids; bots: lots"] {
    expect reason_in(note.before(reasons)) == reasons
  }
}

test "the reason is what follows a note of any form" {
  support = each("0 of 1 family", "2 of 3 families", "1200 of 2,000 families")
  silences = each("", " (1 only silences)", " (1,100 only silence)")
  lost = each("0 follows", "1 follow", "1,234,567 follows")
  cover = each("", " (already covered by tk)", " (already covered by xn--mller-kva.de)")
  note = " {support}{silences}, {lost} lost{cover}"
  for empty in ["", " ", ":", ": "] { expect reason_in(note + empty) == "" }
  for reason in ["spam", "spam: lots (of  it); ; 3 of them", ": #1;"] {
    expect reason_in("{note}: {reason}") == reason
  }
}

test "after a note, any note at the start of a reason is dropped too" {
  note = "1 of 2 families, 40 follows lost"
  expect reason_in("{note}: {note}: {note}: spam; {note}; bots; {note}: raids")
    == "spam; bots; raids"
  expect reason_in("{note}: {note}") == ""
}

test "a comment that doesn't begin with a note stays as it is" {
  comment = each(
    "",
    "2 of 3 families left: spam",
    "2 of 3 families: spam",
    "2 of 3 families, some follows lost: spam",
    "2 of 3 families (1 left), 7 follows lost: spam",
    "2 of 3 families, 7 follows lost in May: spam",
    "2 of 3 families, 7 follows lost (already covered by the press): spam",
    ", of , families, , follows lost",
    "7 follows lost: spam",
    "spam; 2 of 3 families, 7 follows lost",
  )
  expect reason_in(comment) == comment
}
