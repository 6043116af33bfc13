// Helpers for the proof that the whole library is read.
part of library_file

spec fn texts(lines: [Line]) -> [List<u8>] {
  claim result.size == lines.size and every at in 0..lines.size { result[at] == lines[at].text }

  lines.map(line => line.text.bytes)
}

// Names the values that `is_basis_block` says exist. The shells start at line `first`.
proof fn makes_a_basis_block(
  lines: [List<u8>],
  first: Int,
  own_counts: Counts,
  file_counts: Counts,
  shells: [(Element, Shell)],
  set: BasisSet,
) {
  require 1 <= first < lines.size - 1
  require format.is_header(lines[0], set.name), format.is_end(lines[lines.size - 1])
  require format.are_counts(lines[1..first], own_counts)
  require format.are_shells(lines[first..lines.size - 1], shells)
  require format.have_stated_counts(shells, own_counts, file_counts)
  require format.are_filed_in(set.shells, shells)
  claim format.is_basis_block(lines, file_counts, set.name, set.shells)
}

spec fn is_key_of(key: ShellKey, element: Element, shell: Shell) -> Bool {
  key.element == element and key.kind == shell.kind and key.numbers == format.numbers_of(shell)
}

spec fn are_all_noted(set: BasisSet, first_lines: Map<ShellKey, Int>) -> Bool {
  every element, shells in set.shells {
    every shell in shells {
      any key, _ in first_lines { is_key_of(key, element, shell) }
    }
  }
}

spec fn Line.opens_potential_for(self, element: Element) -> Bool {
  @words.size == 3 and @words[0] == elements.symbol(element) and @starts_potential()
}
