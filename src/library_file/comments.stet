// Finds an ECP block whose set is commented out. It would seem to belong to the set above.
part of library_file

fn block_without_its_set(all_lines: [Str], lines: [Line]) -> BadLibrary? {
  for at, line in lines {
    if not line.has_keyword("ECP") { continue }
    previous_number = if at == 0 { 0 } else { lines[at - 1].number }
    if has_commented_set(all_lines[previous_number..line.number - 1]) {
      return line.error("this ECP block's set seems to be commented out")
    }
  }

  none
}

fn has_commented_set(comments: [Str]) -> Bool {
  start = comments.find_where(comment => opens_with(comment, "BASIS")) else return false
  comments[start + 1..].any(comment => opens_with(comment, "END"))
}

fn opens_with(comment: Str, keyword: Str) -> Bool {
  unicode.words(comment.replace("#", " ")).first() is some(word)
    and word.equals_no_case_ascii(keyword)
}
