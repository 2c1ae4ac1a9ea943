// Splits a line of a script into words, and reads the values that they stand for.
import json
import ./network { Probability }
import ./protocol { Capacity }

// What's wrong with a line, in words for the script's author.
pub data Mistake { message: Text }

pub fn expected(what: Str, word: Str) -> Mistake {
  Mistake { message: "expected {what}, but found `{word}`" }
}

// A quoted text is one word, and keeps its quotes. A word that starts with # begins a comment.
pub fn split(line: Str) -> List<Str> {
  var words = List<Str>(), rest = line.trim()
  while not rest.is_empty() and not rest.starts_with("#") {
    size = if rest.starts_with("\"") { quoted_size(rest) } else { bare_size(rest) }
    words.push(rest[..size])
    rest = rest[size..].trim_start()
  }

  words
}

fn bare_size(text: Str) -> Size {
  text.bytes.find_where(byte => byte.is_space()) else text.size
}

fn quoted_size(text: Str) -> Size {
  var at = 1
  while at < text.size {
    if text[at] == '"' { return at + 1 }
    at += if text[at] == '\\' { 2 } else { 1 }
  }

  fail Mistake { message: "a quote isn't closed" }
}

pub fn text(word: Str) -> Text {
  json.decode<Text>(word) catch _ { fail expected("a quoted text with JSON's escapes", word) }
}

pub fn name(word: Str) -> Text {
  if word.is_empty() or not word.bytes.all(is_name_byte) {
    fail expected("a name of letters, digits, dots, dashes and underscores", word)
  }

  word
}

fn is_name_byte(byte: u8) -> Bool {
  byte.is_letter() or byte.is_digit() or byte is '-' | '_' | '.'
}

pub fn duration(word: Str) -> Duration {
  units = [("ms", 1ms.micros()), ("s", 1s.micros()), ("m", 1m.micros()), ("h", 1h.micros())]
  micros = scaled(word, units, "a time such as 250ms, 2s, 5m or 1h")
  Duration.checked_from_micros(micros) else fail too_large(word)
}

pub fn positive_duration(word: Str) -> Duration {
  length = duration(word)
  if length == 0ms { fail expected("a time of at least 1ms", word) }
  length
}

pub fn size(word: Str) -> Size {
  units = [("", 1), ("K", 1 << 10), ("M", 1 << 20), ("G", 1 << 30)]
  Size.of(scaled(word, units, "a size such as 500, 64K, 2M or 1G")) else fail too_large(word)
}

pub fn positive_size(word: Str) -> Size {
  bytes = size(word)
  if bytes == 0 { fail expected("a size of at least 1", word) }
  bytes
}

pub fn capacity(word: Str) -> Capacity {
  what = "a whole number of at least 1"
  Capacity.of(scaled(word, [("", 1)], what)) else fail expected(what, word)
}

pub fn percentage(word: Str) -> Probability {
  mistake = expected("a percentage from 0% to 100%", word)
  number = word.strip_suffix("%")?.to_float() else fail mistake
  Probability.of(number / 100.0) else fail mistake
}

// Reads a whole number and one of the units, and multiplies them.
fn scaled(word: Str, units: [(Str, Int)], what: Str) -> Int {
  digit_count = word.bytes.find_where(byte => not byte.is_digit()) else word.size
  unit = units.first_where(each => each.0 == word[digit_count..]) else fail expected(what, word)
  if digit_count == 0 { fail expected(what, word) }
  word[..digit_count].to_int()?.checked_mul(unit.1) else fail too_large(word)
}

fn too_large(word: Str) -> Mistake { Mistake { message: "`{word}` is too large" } }
