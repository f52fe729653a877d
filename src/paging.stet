// Cuts one page from a list of runs or designs.

// A page that starts past the end is empty.
pub fn page_of<T: Copy>(lines: [T], offset: Size, limit: Size) -> List<T> {
  copy lines[min(offset, lines.size)..].first_items(limit)
}
