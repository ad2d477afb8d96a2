// Tells a batch's name from the padding that a scanner or a database may put around it.

must not panic

import unicode

// Whether a character shows. Spaces, control characters and invisible ones don't.
pub fn is_visible(c: Char) -> Bool {
  not (c.is_space() or c.is_unsafe_to_print() or unicode.is_default_ignorable(c))
}

// Whether a name shows something and has no U+FFFD, which decoders put for bad bytes.
pub fn is_readable(name: Str) -> Bool {
  not name.contains("\u{fffd}") and name.char_list().any(is_visible)
}

// The name from its first visible character to its last.
pub fn unpadded(name: Str) -> Text {
  claim is_core_of(result.chars.remaining(), name.chars.remaining())

  chars = name.char_list()
  first = chars.find_where(is_visible) else return ""
  last = chars.find_last_where(is_visible) else return ""
  core = Text.from_chars(chars[first..=last])

  // from_chars speaks of code points, and equal code points make equal characters.
  prove core.char_list().map(c => Int(u32(c))) == chars[first..=last].map(c => Int(u32(c)))
  core
}

// Whether `core` is a run of `chars` that has all the visible ones, and one of them at each end.
spec fn is_core_of(core: [Char], chars: [Char]) -> Bool {
  (core.size == 0 or is_visible(core[0]) and is_visible(core[core.size - 1]))
    and any start in 0..=chars.size - core.size {
      chars[start..start + core.size] == core
        and every at, c in chars { start <= at < start + core.size or not is_visible(c) }
    }
}

// No padding, of any kind or length, makes a name into another.
pub proof fn padding_is_ignored(padded: Str, left: [Char], name: Str, right: [Char]) {
  require padded.char_list() == left + name.char_list() + right
  require every c in left + right { not is_visible(c) }
  claim unpadded(padded) == unpadded(name)
}
