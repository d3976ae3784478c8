// Text that's built a line at a time, so that nothing inside a line can begin another.

// It has no ASCII control character, such as a line ending or an escape.
pub spec fn is_printable(text: [u8]) -> Bool {
  every byte in text { byte >= ' ' and byte != 127 }
}

pub type Lines { pub readonly text: Text, pub readonly all: ProofOnly<List<List<u8>>> }
  claim @text == @all.flat_map(line => line + "\n")
  claim every line in @all { is_printable(line) }

pub fn Lines.new() -> Lines {
  claim result.all == []

  Lines { text: "", all: proof_only([]) }
}

pub fn Lines.add(edit self, line: Str) {
  proved require is_printable(line)
  claim @all == old @all + [line]

  @text.add(line)
  @text.add("\n")
  @all = proof_only(@all + [line])
}
