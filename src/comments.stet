// Comments, which a die definition and a log write in the same way.

// Whether the line is blank or a comment. The # of a comment has to be a word by itself, because
// spreadsheets write a missing number as #N/A. A comment can't hold a carriage return, because a
// file with only those for line endings arrives as one line, and would be passed over whole.
pub fn is_blank_or_comment(line: [u8]) -> Bool {
  spec words = line.word_list()
  claim result == (words.is_empty() or (words[0] == "#" and not line.trim().has('\r')))

  // A line with a digit in it is never passed over, unless a # comes before that digit.
  claim every at, byte in line {
    if result and byte is '0'..='9' { line[..at].has('#') }
  }

  first = line.words().first() else return true
  first == "#" and not line.trim().has('\r')
}

test is_blank_or_comment {
  ""                 => true
  " \t"              => true
  "#"                => true
  "  # batch 7"      => true
  "# batch 7\r"      => true
  "1 0 0 0"          => false
  "#N/A,#N/A,#N/A"   => false
  "# batch 7\r1 0 0" => false
}
