// Examines text in which "|" stands for a page break.
fn examined(text: Str) -> Examined { examine(text.replace("|", "\u{c}").bytes) }

expect examined("one").pages == 1
expect examined("one|two|três").pages == 3
expect examined("|one|| \t\r\n|two\n|\n").pages == 2

// Only spaces, tabs and line ends are blank. The claims take that from the same library as the
// code.
expect examined("\u{b}|\u{a0}|\u{feff}|\u{0}").pages == 4

expect examined("") fails error.Error { code: "no_pages", .. }
expect examined("| \n|") fails error.Error { code: "no_pages", .. }
expect examine([0xff, 0xfe]) fails error.Error { code: "not_text", .. }

test "a long page is estimated as one for each 2,000 bytes or part of that" {
  expect examined("a".repeat(2_000)).estimate == 1
  expect examined("a".repeat(2_001)).estimate == 2
  expect examined("a".repeat(4_001) + "|b|" + " ".repeat(9_000)).estimate == 4
  expect examined("a".repeat(4_001)).pages == 1
}

type Piece = letter | accent | space | newline | form_feed | paragraph

test "the counts agree with a tally kept while the document is written" (pieces: List<Piece>) {
  var text = "", pages = 0, estimate = 0, page_size = 0, has_words = false
  for piece in pieces + [:form_feed] {
    written = match piece {
      :letter => "a"
      :accent => "é"
      :space => " "
      :newline => "\n"
      :form_feed => "\u{c}"
      :paragraph => "b".repeat(999)
    }

    text.add(written)
    if piece is :form_feed {
      if has_words {
        pages += 1
        estimate += (page_size + 1_999) / 2_000
      }

      page_size = 0
      has_words = false
    } else {
      page_size += written.size
      if piece is :letter | :accent | :paragraph { has_words = true }
    }
  }

  if pages == 0 {
    expect examine(text.bytes) fails error.Error { code: "no_pages", .. }
  } else {
    found = examine(text.bytes)
    expect found.pages == pages and found.estimate == estimate
  }
}
