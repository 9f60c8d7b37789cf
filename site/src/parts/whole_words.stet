// A browser would wrap a name such as bid-d20 at its hyphen. This only wraps at spaces, and adds no
// character that could be copied into a command.
pub view WholeWords(text: Str) {
  for row, line in text.lines() key row {
    if row > 0 { "\n" }
    for i, word in line.split(' ').list() key i {
      if i > 0 { " " }
      <span class="word">{word}</span>
    }
  }
}
