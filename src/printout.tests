// Reads a printed report back, for tests.

// The results that are listed with this mark, which is ✓ or ?, in the order printed.
pub fn names_marked(mark: Str, output: Str) -> List<Text> {
  output.lines()
    .filter_map(line => line.strip_prefix("  {mark} "))
    .map(line => copy line.cut(' ').0.trim_suffix(":"))
}
