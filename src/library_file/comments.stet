// Finds an ECP block whose set is commented out. It would seem to belong to the set above.
part of library_file

fn block_without_its_set(all_lines: [Str], lines: [Line]) -> BadLibrary? {
  var previous_number = 0
  for line in lines {
    comments = all_lines[previous_number..line.number - 1]
    if comments.size > 0 and line.has_keyword("ECP") and has_commented_set(comments) {
      return line.error("this ECP block's set seems to be commented out")
    }

    previous_number = line.number
  }

  none
}

fn has_commented_set(comments: [Str]) -> Bool {
  start = comments.find_where(comment => opens_with(comment, "BASIS")) else return false
  comments[start + 1..].any(comment => opens_with(comment, "END"))
}

fn opens_with(comment: Str, keyword: Str) -> Bool {
  unicode.words(comment.replace("#", " ")).first() is some(word)
    and word.equals_no_case_ascii(keyword)
}
