// Examines text in which "|" stands for a page break.
fn examined(text: Str) -> Examined { examine(text.replace("|", "\u{c}").bytes) }

expect examined("one").pages == 1
expect examined("one|two|três").pages == 3
expect examined("|one|| \t\r\n|two\n|\n").pages == 2

// README.md's list, as the first and last code point of each run.
const blank_runs: List<(u32, u32)> = [
  (0x0000, 0x0020),
  (0x007f, 0x00a0),
  (0x00ad, 0x00ad),
  (0x1680, 0x1680),
  (0x2000, 0x200f),
  (0x2028, 0x2029),
  (0x202f, 0x202f),
  (0x205f, 0x205f),
  (0x2060, 0x2060),
  (0x3000, 0x3000),
  (0xfeff, 0xfeff),
]

test "of all the characters in Unicode, just the listed ones make a blank page" {
  var blank = "", others = "", other_count = 0
  for point in u32(0)..=0x10ffff {
    character = Char.of(point) else continue
    if blank_runs.any(((first, last)) => first <= point <= last) {
      blank.add("{character}\u{c}")
    } else {
      others.add("{character}\u{c}")
      other_count += 1
    }
  }

  expect examine(blank.bytes) fails error.Error { code: "no_pages", .. }
  expect examine(others.bytes).pages == other_count
}

expect examined("") fails error.Error { code: "no_pages", .. }
expect examined("| \n|") fails error.Error { code: "no_pages", .. }
expect examine([0xff, 0xfe]) fails error.Error { code: "not_text", .. }

test "a long page is estimated as one for each 2,000 bytes or part of that" {
  expect examined("a".repeat(2_000)).estimate == 1
  expect examined("a".repeat(2_001)).estimate == 2
  expect examined("a".repeat(4_001) + "|b|" + " ".repeat(9_000)).estimate == 4
  expect examined("a".repeat(4_001)).pages == 1
}

type Piece = letter | accent | space | newline | mark | wide_gap | form_feed | paragraph

test "the counts agree with a tally kept while the document is written" (pieces: List<Piece>) {
  var text = "", pages = 0, estimate = 0, page_size = 0, has_words = false
  for piece in pieces + [:form_feed] {
    written = match piece {
      :letter => "a"
      :accent => "é"
      :space => " "
      :newline => "\n"
      :mark => "\u{feff}"
      :wide_gap => "\u{a0}\u{0}\u{2003}".repeat(111)
      :form_feed => "\u{c}"
      :paragraph => "b".repeat(999)
    }

    text.add(written)
    if piece is :form_feed {
      if has_words {
        pages += 1
        estimate += (page_size + 1_999) / 2_000
      }

      page_size = 0
      has_words = false
    } else {
      page_size += written.size
      if piece is :letter | :accent | :paragraph { has_words = true }
    }
  }

  if pages == 0 {
    expect examine(text.bytes) fails error.Error { code: "no_pages", .. }
  } else {
    found = examine(text.bytes)
    expect found.pages == pages and found.estimate == estimate
  }
}
