import ./samples { named, own_blocks_of }

const rows = """
  domain,severity
  a.test,silence
  b.a.test,silence
  c.b.a.test,suspend
  d.c.b.a.test,suspend
  e.d.c.b.a.test,silence
  both.test,silence
  both.test,suspend
  h*d.test,suspend
  idle.test,noop
  """

fn standing_of(name: Str) -> Text {
  match own_blocks_of(rows).standing(named(name)) {
    :unblocked => "unblocked"
    :silenced(row) => "silenced by {row.name}"
    :suspended(row) => "suspended by {row.name}"
  }
}

test standing_of {
  "a.test"         => "silenced by a.test"
  "x.b.a.test"     => "silenced by a.test"
  "c.b.a.test"     => "suspended by c.b.a.test"
  "e.d.c.b.a.test" => "suspended by c.b.a.test"
  "both.test"      => "suspended by both.test"
  "test"           => "unblocked"
  "nota.test"      => "unblocked"
  "hid.test"       => "unblocked"
  "idle.test"      => "unblocked"
}
