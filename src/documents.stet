// Examining manuscripts and outputs. Both are UTF-8 text, with a form feed between pages.
import codec
import error
import sha256

pub const media_type = "text/plain; charset=utf-8"
pub const max_bytes = 16 << 20

// A page of a manuscript is expected to become one page of output for each this many bytes.
const bytes_per_page = 2_000

const page_break: u8 = 0x0c

pub type Pages = Int where 1 <= it <= max_bytes

// What the service found in a document. Only `examine` makes one, so a number that a client sends
// can't be mistaken for a count.
pub type Examined {
  pub readonly sha256: Text,
  pub readonly pages: Pages,
  pub readonly estimate: Pages,  // of its length once it's converted
}

// Blank pages don't count, so a final form feed or a run of them costs nothing.
pub fn examine(bytes: [u8]) -> Examined {
  claim if succeeds {
    result.pages == bytes.split(0x0c).list().count(page => page.any(byte => not byte.is_space()))
  }

  if bytes.size > max_bytes {
    fail error.new(413, "The document is too large.", code: "too_large")
  }

  if bytes.utf8() is none {
    fail error.new(422, "A document has to be UTF-8.", code: "not_text")
  }

  var pages = 0, estimate = 0
  for page in bytes.split(page_break) {
    if page.all(byte => byte.is_space()) { continue }
    pages += 1
    estimate += page.size.ceil_div(bytes_per_page)
  }

  if pages == 0 {
    fail error.new(422, "The document has only blank pages.", code: "no_pages")
  }

  Examined { sha256: codec.hex(sha256.sha256(bytes)), pages, estimate }
}
