import random
import ./model { could_be, drawn_name }
import ./samples { named, spelled }

fn hidden_as(text: Str) -> HiddenName {
  HiddenName.parse(text) else panic("{text} has no spelling")
}

fn fit_among(text: Str, names: Str) -> Text? {
  found = only_fits(Set.of([hidden_as(text)]), Set.of(names.words().map(named)))
  found.get(hidden_as(text))?.name
}

test fit_among {
  "al**a.example", "alpha.example bravo.example" => "alpha.example"
  "AL**A.Example.", "alpha.example"              => "alpha.example"
  "al**a.example", "alpha.example aloha.example" => none
  "br**o.example", "brio.example brillo.example" => none
  "al**a.example", "al.ha.example"               => none
  "al**a.example", "eu.alpha.example example"    => none
  "xn--ml**r-kva.de", "müller.de"                => "xn--mller-kva.de"
  "MÜ**er.de", "müller.de möller.de"             => "xn--mller-kva.de"
  "m*ller.de", "müller.de"                       => none
}

// With so few letters, many names have one size, and a hidden name often fits several.
test "many hidden names at once get the same answers as by trying every name" (seed: u64) {
  var rng = random.new(seed), names = Set<Domain>(), patterns = Set<Text>()
  for _ in 0..rng.below(40) { names.add(named(spelled(drawn_name(edit rng)) + "x")) }

  for name in names {
    for _ in 0..rng.below(4) {
      var letters = copy name.name.bytes
      for _ in 0..=rng.below(4) { letters[rng.below(letters.size)] = "***ab"[rng.below(5)] }
      patterns.add(letters.into_text() else panic("it's ASCII"))
    }
  }

  found = only_fits(Set.of(patterns.map(pattern => hidden_as(pattern))), names)
  for pattern in patterns {
    fitting = names.keys().filter(server => could_be(pattern, server.name))
    expect found.get(hidden_as(pattern)).map(server => server.name)
      == if fitting is [only] { only.name } else { none }
  }
}
