// Why text that's joined from words and lines splits back into them.
part of report

spec fn Row.words(self) -> [[u8]] {
  words_of(@panel) + words_of(@facing) + words_of(@across) + words_of(@along)
}

spec fn Row.is_one_line(self) -> Bool {
  not (@panel.has('\n') or @facing.has('\n') or @across.has('\n') or @along.has('\n'))
}

proof fn one_word(word: [u8]) {
  claim if is_word(word) { words_of(word) == [word] }
}

proof fn joined_parts_split(parts: [[u8]], separator: u8) {
  require parts.size > 0, every part in parts { not part.has(separator) }
  claim parts.join([separator]).parts(separator) == parts
  decreases parts.size

  last = parts.size - 1
  if last > 0 { joined_parts_split(parts[..last], separator) }
}

proof fn words_read_back(words: [[u8]]) {
  require words.size > 0, every word in words { is_word(word) }
  claim words_of(words.join(" ")) == words

  joined_parts_split(words, ' ')
}

proof fn padding_parts_words(left: [u8], padding: [u8], right: [u8]) {
  require padding.size > 0, every byte in padding { byte == ' ' }
  claim words_of(left + padding + right) == words_of(left) + words_of(right)
  decreases padding.size

  parts_join(left, ' ', padding[1..] + right)
  if padding.size > 1 { padding_parts_words([], padding[1..], right) }
}

proof fn page_splits(intro: [u8], top: [u8], rows: [[u8]], total: [u8]) {
  require rows.size > 0, every row in rows { not row.has('\n') }
  require not top.has('\n'), not total.has('\n')
  claim (intro + "\n\n" + top + "\n" + rows.join("\n") + "\n\n" + total + "\n").parts('\n')
    == intro.parts('\n') + ["", top] + rows + ["", total, ""]

  joined_parts_split(rows, '\n')
  parts_join(intro, '\n', "")
  parts_join(intro + "\n", '\n', top)
  spec head = intro + "\n\n" + top
  parts_join(head, '\n', rows.join("\n"))
  spec body = head + "\n" + rows.join("\n")
  parts_join(body, '\n', "")
  parts_join(body + "\n", '\n', total)
  parts_join(body + "\n\n" + total, '\n', "")
}
