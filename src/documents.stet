// Examining manuscripts and outputs. Both are UTF-8 text, with a form feed between pages.
import codec
import error
import sha256

pub const media_type = "text/plain; charset=utf-8"
pub const max_bytes = 16 << 20

// A page of a manuscript is expected to become one page of output for each this many bytes.
const bytes_per_page = 2_000

const page_break: u8 = 0x0c

pub type Pages = Int where 1 <= it <= max_bytes

// What the service found in a document. Only `examine` makes one, so a number that a client sends
// can't be mistaken for a count.
pub type Examined {
  pub readonly sha256: Text,
  pub readonly size: Size,  // in bytes
  pub readonly pages: Pages,
  pub readonly estimate: Pages,  // of its length once it's converted
}

// Blank pages don't count, so a final form feed or a run of them costs nothing.
pub fn examine(bytes: [u8]) -> Examined {
  claim if succeeds { result.size == bytes.size }
  claim if succeeds {
    result.pages == bytes.split(0x0c).list().count(page => has_ink(page))
  }

  claim if succeeds {
    result.estimate == bytes.split(0x0c).list().sum(page => estimate_of(page))
  }

  // The estimate covers an output with as many pages as the manuscript. However those are cut, it's
  // no more than a credit for each of them, and one for each 2,000 bytes.
  claim if succeeds {
    result.pages <= result.estimate <= result.pages + bytes.size / 2_000
  }

  claim succeeds
    == (bytes.size <= 16_777_216
      and bytes.utf8() is not none
      and bytes.split(0x0c).list().any(page => has_ink(page)))

  if bytes.size > max_bytes {
    fail error.new(413, "The document is too large.", code: "too_large")
  }

  if bytes.utf8() is none {
    fail error.new(422, "A document has to be UTF-8.", code: "not_text")
  }

  var pages = 0, estimate = 0
  for page in bytes.split(page_break) {
    invariant (estimate - pages) * 2_000 + _rest.remaining().sum(left => left.size) <= bytes.size

    if is_blank(page) { continue }
    pages += 1
    estimate += page.size.ceil_div(bytes_per_page)
  }

  if pages == 0 { fail no_pages() }
  Examined { sha256: hash(bytes), size: bytes.size, pages, estimate }
}

pub fn no_pages() -> error.Error {
  error.new(422, "The document has only blank pages.", code: "no_pages")
}

pub fn hash(bytes: [u8]) -> Text { codec.hex(sha256.sha256(bytes)) }

fn is_blank(page: [u8]) -> Bool { page.utf8() is some(text) and text.chars.all(is_invisible) }

// Controls, spaces and marks of no width. README.md has this list too.
table is_invisible(character: Char) -> Bool {
  '\u{0}'..='\u{20}'                     => true
  '\u{7f}'..='\u{a0}'                    => true
  '\u{ad}' or '\u{1680}'                 => true
  '\u{2000}'..='\u{200f}'                => true
  '\u{2028}' or '\u{2029}' or '\u{202f}' => true
  '\u{205f}' or '\u{2060}'               => true
  '\u{3000}' or '\u{feff}'               => true
  else                                   => false
}

// A page that isn't blank takes a credit for each 2,000 bytes, or part of that.
spec fn estimate_of(page: [u8]) -> Int {
  if has_ink(page) { (page.size + 1_999) / 2_000 } else { 0 }
}

spec fn has_ink(page: [u8]) -> Bool {
  text = page.utf8() else return true
  text.char_list().any(character => not is_invisible(character))
}
