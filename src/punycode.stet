// Punycode (RFC 3492), the ASCII spelling of a label in an international domain name.

const digits = "abcdefghijklmnopqrstuvwxyz0123456789"
const base = 36
const min_threshold = 1
const max_threshold = 26
const skew = 38
const first_damping = 700
const first_bias = 72
const first_code = 128

// Returns a label as the DNS spells it, such as xn--mller-kva for müller. An ASCII label is
// unchanged. The time grows with the square of the label's length.
pub fn to_ascii(label: Str) -> Text {
  if label.is_ascii() { return label }
  codes = label.char_list().map(char => Int(char))
  var encoded = "xn--"
  for char in label.chars {
    if Int(char) < first_code { encoded.push_char(char) }
  }

  ascii_count = codes.count(code => code < first_code)
  if ascii_count > 0 { encoded.push('-') }

  // The other characters are written in order of their codes, each as its distance from the last.
  var done = ascii_count, next_code = first_code, distance = 0, bias = first_bias
  while codes.filter(code => code >= next_code).min() is some(lowest) {
    distance += (lowest - next_code) * (done + 1)
    for code in codes {
      if code < lowest { distance += 1 }
      if code == lowest {
        add_number(edit encoded, distance, bias)
        bias = next_bias(distance, done + 1, is_first: done == ascii_count)
        distance = 0
        done += 1
      }
    }

    distance += 1
    next_code = lowest + 1
  }

  encoded
}

fn add_number(edit encoded: Text, number: Int, bias: Int) {
  var rest = number, position = base
  loop {
    threshold = (position - bias).clamp(min_threshold, max_threshold)
    if rest < threshold { break }
    encoded.push_char(Char(digits[threshold + (rest - threshold) % (base - threshold)]))
    rest = (rest - threshold) / (base - threshold)
    position += base
  }

  encoded.push_char(Char(digits[rest]))
}

fn next_bias(distance: Int, count: Int, is_first: Bool) -> Int {
  var scaled = distance / if is_first { first_damping } else { 2 }
  scaled += scaled / count
  var bias = 0
  while scaled > (base - min_threshold) * max_threshold / 2 {
    scaled /= base - min_threshold
    bias += base
  }

  bias + (base - min_threshold + 1) * scaled / (scaled + skew)
}

// The expected spellings come from Python's codec.
test to_ascii {
  "plain"                  => "plain"
  "müller"                 => "xn--mller-kva"
  "faß"                    => "xn--fa-hia"
  "😀"                     => "xn--e28h"
  "テスト"                 => "xn--zckzah"
  "пример"                 => "xn--e1afmkfd"
  "他们为什么不说中文"     => "xn--ihqwcrb4cv8a8dqg056pqjye"
  "3年b組金八先生"         => "xn--3b-ww4c5e180e575a65lsy2b"
  "pročprostěnemluvíčesky" => "xn--proprostnemluvesky-uyb24dma41a"
}
