// How a shell reads each of the forms that `quote` writes.
part of quoting

proof fn reads_bare(name: [u8], dialect: Shell) {
  require every byte in name { is_inert(byte) }
  claim read(name, dialect) == Reading { state: :bare, text: name }
}

proof fn reads_in_quotes(word: [u8], more: [u8], dialect: Shell) {
  require read(word, dialect).state == :in_quotes, not more.has('\'')
  claim read(word + more, dialect)
    == Reading { state: :in_quotes, text: read(word, dialect).text + more }

  if more.size > 0 { reads_in_quotes(word, more[..more.size - 1], dialect) }
}
