// What the text of a library means, for the claims. None of this runs.
import ./basis { BasisSet, Channel, Potential, Shell, StatedCount }
import ./elements { Element, symbol }

pub type Counts = Map<Text, StatedCount>
pub type FiledShells = Map<Element, List<Shell>>

// Whether the text has these sets, in this order, with no line left over.
pub spec fn describes(text: Str, library: [Frozen<BasisSet>]) -> Bool {
  lines = content_of(text)
  any at in 0..=lines.size {
    any counts: Counts {
      are_counts(lines[..at], counts) and are_sets(lines[at..], counts, library)
    }
  }
}

pub spec fn content_of(text: Str) -> [List<u8>] {
  without_comments(text.trim_prefix("\u{feff}").lines())
}

// The lines that aren't blank, less their comments and the spaces at their ends.
pub spec fn without_comments(lines: [List<u8>]) -> [List<u8>] {
  lines.map(line => line.cut('#').0.trim_end()).filter(line => line.word_list().size > 0)
}

pub spec fn are_sets(lines: [List<u8>], file_counts: Counts, sets: [Frozen<BasisSet>]) -> Bool {
  last = sets.last() else return lines.is_empty()
  any at in 0..lines.size {
    are_sets(lines[..at], file_counts, sets[..sets.size - 1])
      and is_set(lines[at..], file_counts, last)
  }
}

// A set is a BASIS block, and then the ECP block that has all of its potentials, if it has any.
pub spec fn is_set(lines: [List<u8>], file_counts: Counts, set: BasisSet) -> Bool {
  any at in 0..=lines.size {
    is_basis_block(lines[..at], file_counts, set.name, set.shells)
      and if set.potentials.is_empty() {
        at == lines.size
      } else {
        is_ecp_block(lines[at..], set.potentials)
      }
  }
}

// This is a BASIS line, any counts of the set's own, its shells, and END.
pub spec fn is_basis_block(
  lines: [List<u8>],
  file_counts: Counts,
  name: Str,
  filed: FiledShells,
) -> Bool {
  end = lines.size - 1
  end > 0 and is_header(lines[0], name) and is_end(lines[end]) and any at in 1..end {
    any own_counts: Counts {
      are_counts(lines[1..at], own_counts) and any shells: List<(Element, Shell)> {
        are_shells(lines[at..end], shells)
          and have_stated_counts(shells, own_counts, file_counts)
          and are_filed_in(filed, shells)
      }
    }
  }
}

pub spec fn is_header(line: [u8], name: Str) -> Bool {
  begins_with(line, "BASIS") and name == line.word_list()[1..].join(" ")
}

pub spec fn is_end(line: [u8]) -> Bool { begins_with(line, "END") and line.word_list().size == 1 }

pub spec fn begins_with(line: [u8], keyword: [u8]) -> Bool {
  line.word_list().first() is some(word) and word.equals_no_case_ascii(keyword)
}

// Each word after FUNCTIONS is one entry, so no type is stated twice.
pub spec fn are_counts(lines: [List<u8>], counts: Counts) -> Bool {
  lines.all(line => begins_with(line, "FUNCTIONS"))
    and are_entries(lines.flat_map(after_keyword), counts)
}

pub spec fn after_keyword(line: List<u8>) -> List<List<u8>> {
  words = line.word_list()
  words[min(1, words.size)..]
}

pub spec fn are_entries(words: [List<u8>], counts: Counts) -> Bool {
  entries = counts.entry_list()
  words.size == entries.size
    and every at in 0..words.size { states(words[at], entries[at].key, entries[at].value) }
}

pub spec fn states(word: [u8], kind: Str, count: Int) -> Bool {
  word.cut('=') is (written, some(number))
    and is_kind(written, kind)
    and number.parse_digits(10) == count
}

pub spec fn is_kind(written: [u8], kind: Str) -> Bool {
  written.size == kind.size
    and every at in 0..written.size { kind[at] == written[at].upper_ascii() }
}

pub spec fn have_stated_counts(
  shells: [(Element, Shell)],
  own_counts: Counts,
  file_counts: Counts,
) -> Bool {
  every (_, shell) in shells {
    (own_counts.get(shell.kind) else file_counts.get(shell.kind)) == shell.stated_count
  }
}

// No element has two shells of one type with the same numbers, in the same rows and order.
pub spec fn has_no_repeats(set: BasisSet) -> Bool {
  every _, shells in set.shells {
    shells.all_distinct(shell => (shell.kind, numbers_of(shell)))
  }
}

pub spec fn numbers_of(shell: Shell) -> List<List<List<u8>>> {
  shell.rows.map(row => row.word_list())
}

pub spec fn has_only_real_shells(set: BasisSet) -> Bool {
  every _, shells in set.shells { shells.all(shell => is_real(numbers_of(shell))) }
}

// Every exponent is above zero, and no column of coefficients is all zeros.
pub spec fn is_real(rows: [List<List<u8>>]) -> Bool {
  every row in rows {
    row.size > 0 and is_positive(row[0]) and every column in 1..row.size {
      any other in rows { column < other.size and not is_zero(other[column]) }
    }
  }
}

pub spec fn is_positive(number: [u8]) -> Bool { number.first() != '-' and not is_zero(number) }

// Any digit but 0 comes after an E or a D.
pub spec fn is_zero(number: [u8]) -> Bool {
  every at in 0..number.size {
    if number[at] is '1'..='9' { number[..at].any(byte => byte is 'E' | 'e' | 'D' | 'd') }
  }
}

// Each element has the shells that are written for it, in the file's order, and no others.
pub spec fn are_filed_in(filed: FiledShells, shells: [(Element, Shell)]) -> Bool {
  every element: Element {
    (filed.get(element) else []) == shells.filter(entry => entry.0 == element).map(entry => entry.1)
  }
}

pub spec fn are_shells(lines: [List<u8>], shells: [(Element, Shell)]) -> Bool {
  (element, shell) = shells.last() else return lines.is_empty()
  at = lines.size - 1 - shell.rows.size
  at >= 0
    and are_shells(lines[..at], shells[..shells.size - 1])
    and is_shell(lines[at..], element, shell)
}

// A shell is a line such as "C SP", and then its rows, character for character.
pub spec fn is_shell(lines: [List<u8>], element: Element, shell: Shell) -> Bool {
  lines.size >= 2
    and lines[0].word_list() is [written_symbol, written_kind]
    and written_symbol == symbol(element)
    and is_kind(written_kind, shell.kind)
    and shell.rows.size == lines.size - 1
    and shell.contractions > 0
    and every at in 0..shell.rows.size {
      shell.rows[at] == lines[at + 1] and is_row_of(shell.rows[at], shell)
    }
}

// A row has an exponent, and then a coefficient for each letter of the type, for each contraction.
pub spec fn is_row_of(row: [u8], shell: Shell) -> Bool {
  letters = if shell.kind == "L" and shell.stated_count == 4 { "SP" } else { shell.kind }
  words = row.word_list()
  words.size == 1 + letters.size * shell.contractions
    and words.all(word => is_numeral(word))
    and is_plainly_spaced(row)
}

// Its words are set off by spaces and tabs alone, so it can't be two rows that have run together.
pub spec fn is_plainly_spaced(row: [u8]) -> Bool {
  every byte in row {
    if byte.is_space() { byte is ' ' | '\t' }
  }
}

// Each potential is filed under its own element, so no element has two.
pub spec fn is_ecp_block(lines: [List<u8>], potentials: Map<Element, Potential>) -> Bool {
  end = lines.size - 1
  end > 0
    and begins_with(lines[0], "ECP")
    and lines[0].word_list().size == 1
    and are_potentials(lines[1..end], potentials.entry_list())
    and is_end(lines[end])
}

pub spec fn are_potentials(lines: [List<u8>], entries: [MapEntry<Element, Potential>]) -> Bool {
  last = entries.last() else return lines.is_empty()
  any at in 0..lines.size {
    are_potentials(lines[..at], entries[..entries.size - 1])
      and is_potential(lines[at..], last.key, last.value)
  }
}

// A potential is a line such as "I nelec 28", and then its channels, each named once.
pub spec fn is_potential(lines: [List<u8>], element: Element, potential: Potential) -> Bool {
  lines.size > 0
    and lines[0].word_list() is [written_symbol, keyword, number]
    and written_symbol == symbol(element)
    and keyword.equals_no_case_ascii("nelec")
    and number == potential.written_electrons
    and number.parse_digits(10) == Int(potential.electrons)
    and potential.electrons < element
    and potential.channels.size > 0
    and potential.channels.all_distinct(channel => channel.name)
    and are_channels(lines[1..], element, potential.channels)
}

pub spec fn are_channels(lines: [List<u8>], element: Element, channels: [Channel]) -> Bool {
  last = channels.last() else return lines.is_empty()
  at = lines.size - 1 - last.rows.size
  at >= 0
    and are_channels(lines[..at], element, channels[..channels.size - 1])
    and is_channel(lines[at..], element, last)
}

// A channel is a line such as "I ul", and then its rows, character for character.
pub spec fn is_channel(lines: [List<u8>], element: Element, channel: Channel) -> Bool {
  lines.size >= 2
    and names_channel(lines[0], symbol(element), channel.name)
    and are_terms(lines[1..], channel.rows)
}

pub spec fn names_channel(line: [u8], element_symbol: Str, name: Str) -> Bool {
  line.word_list() is [written_symbol, written]
    and written_symbol == element_symbol
    and if name == "ul" {
      written.equals_no_case_ascii("ul")
    } else {
      name.size == 1 and name[0] is 'A'..='Z' and is_kind(written, name)
    }
}

pub spec fn are_terms(lines: [List<u8>], rows: [Text]) -> Bool {
  rows.size == lines.size
    and every at in 0..rows.size { rows[at] == lines[at] and is_term(rows[at]) }
}

pub spec fn is_term(row: [u8]) -> Bool {
  row.word_list() is [power, exponent, coefficient]
    and are_digits(power)
    and is_numeral(exponent)
    and is_numeral(coefficient)
    and is_plainly_spaced(row)
}

// As in 15, -.5 or 0.15D+01.
pub spec fn is_numeral(word: [u8]) -> Bool {
  any at in 0..=word.size {
    is_decimal(unsigned(word[..at])) and (at == word.size or is_exponent(word[at..]))
  }
}

pub spec fn is_decimal(text: [u8]) -> Bool {
  any at in 0..=text.size {
    are_digits(text[..at])
      and if at == text.size {
        at > 0
      } else {
        text[at] == '.' and are_digits(text[at + 1..]) and text.size > 1
      }
  }
}

pub spec fn is_exponent(text: [u8]) -> Bool {
  text.first() is some('E' | 'e' | 'D' | 'd')
    and unsigned(text[1..]).size > 0
    and are_digits(unsigned(text[1..]))
}

pub spec fn unsigned(text: [u8]) -> [u8] {
  if text.first() is some('+' | '-') { text[1..] } else { text }
}

pub spec fn are_digits(text: [u8]) -> Bool { text.all(byte => byte is '0'..='9') }
