// Helpers for the tests of several modules.
import ./domain { Domain }

pub fn named(name: Str) -> Domain { Domain.parse(name) else panic("{name} isn't a domain") }

// With so few labels, generated names often nest, and `b` and `ab` end in the same letter.
pub type Label = a | b | ab
pub type Labels = List<Label> where 1 <= it.size <= 3

pub fn spelled(labels: [Label]) -> Text { labels.map(label => Text(label.name)).join(".") }

// The rule for covering, in terms of whole labels, as a check on the program's own.
pub fn is_under(server: [Label], block: [Label]) -> Bool { server.last_items(block.size) == block }
