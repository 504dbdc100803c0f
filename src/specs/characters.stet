// What it takes for a line to mean what its reader sees.
part of characters

// The name has no white space of any kind, and none of the invisible characters in NOTES.md.
pub spec fn is_visible(word: Str) -> Bool {
  every char in word.chars {
    not char.is_space() and Int(char) is not (0xad | 0x180e | 0x200b | 0x2060..=0x2064 | 0xfeff)
  }
}

// There's a line break other than LF, with something besides white space on each side of it.
pub spec fn looks_like_several_lines(chars: [Char]) -> Bool {
  any at, char in chars {
    Int(char) is 0xb | 0xc | 0xd | 0x85 | 0x2028 | 0x2029
      and (any before in 0..at { not chars[before].is_space() })
      and (any after in at + 1..chars.size { not chars[after].is_space() })
  }
}
