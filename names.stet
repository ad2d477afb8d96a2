// Tells a batch's name from the padding that a scanner or a database may put around it.

must not panic

import unicode

// Whether a character is no part of a batch's name when it's at either end. That's so of spaces,
// control characters and invisible ones.
export fn is_padding(c: Char) -> Bool {
  c.is_space() or c.is_unsafe_to_print() or unicode.is_default_ignorable(c)
}

// Whether a name is more than padding, and has no U+FFFD, which decoders put for bad bytes.
pub fn is_readable(name: Str) -> Bool {
  not name.contains("\u{fffd}") and not name.char_list().all(is_padding)
}

// The name without the padding at its ends.
pub fn unpadded(name: Str) -> Text {
  claim is_core_of(result.chars.remaining(), name.chars.remaining())

  chars = name.char_list()
  first = chars.find_where(c => not is_padding(c)) else return ""
  last = chars.find_last_where(c => not is_padding(c)) else return ""
  core = Text.from_chars(chars[first..=last])

  // from_chars speaks of code points, and equal code points make equal characters.
  prove core.char_list().map(c => Int(u32(c))) == chars[first..=last].map(c => Int(u32(c)))
  core
}

// Whether `core` is a run of `chars` that has only padding around it, and none at its own ends.
spec fn is_core_of(core: [Char], chars: [Char]) -> Bool {
  (core.size == 0 or not is_padding(core[0]) and not is_padding(core[core.size - 1]))
    and any start in 0..=chars.size - core.size {
      chars[start..start + core.size] == core
        and every at, c in chars { start <= at < start + core.size or is_padding(c) }
    }
}

// No padding, of any kind or length, makes a name into another.
pub proof fn padding_is_ignored(padded: Str, left: [Char], name: Str, right: [Char]) {
  require padded.char_list() == left + name.char_list() + right
  require every c in left + right { is_padding(c) }
  claim unpadded(padded) == unpadded(name)
}
