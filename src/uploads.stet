// Receiving a document, and sending it back. An upload is held in memory, so that the bytes that
// are stored are the same ones that were examined.
import error
import server/attachments { File }
import server/http { Request, Response, SignedIn }
import server/saved_state
import ./documents { Examined }
import ./state { State, database }

pub const options = http.Options { max_body: documents.max_bytes }

// What one publisher's stored manuscripts may add up to.
pub const quota = attachments.Options { max_bytes_per_owner: 1 << 30, max_files_per_owner: 100_000 }

// A body is written in chunks, so that it's never in memory twice.
const chunk_size = 256 << 10

pub fn examine(request: Request, body: http.Body) -> Examined {
  require_plain_body(request)
  request.compute(() => documents.examine(body.bytes))
}

// Returns the SHA-256 of a document that only has to match an earlier one. It isn't examined, since
// an older release accepted some that this one wouldn't.
pub fn hash(request: Request, body: http.Body) -> Text {
  require_plain_body(request)
  request.compute(() => documents.hash(body.bytes))
}

// A part of a document, or one in a wrapper, can be valid text too. Only the headers tell.
fn require_plain_body(request: Request) {
  if request.header("content-range") is not none {
    fail error.new(400, "Send the whole document in one request.", code: "partial_document")
  }

  is_multipart = request.media_type() is some(name) and name.starts_with("multipart/")
  is_encoded =
    request.header("content-encoding") is some(name) and not name.equals_no_case_ascii("identity")
  if is_multipart or is_encoded {
    fail error.new(415, "Send the document itself as the body.", code: "wrapped_document")
  }
}

// Writes the body to a file that counts against `owner`'s quota, and then makes the change. The
// file is deleted unless the change puts it in a row.
pub fn save(
  caller: SignedIn<Text>,
  owner: Str,
  body: http.Body,
  change: saved_state.EditWith<State, File, Response>,
) -> Response {
  var chunks = body.bytes.chunks(chunk_size)
  folder = database.upload_folder()
  attachments.create(
    caller,
    owner,
    folder,
    documents.max_bytes,
    () => chunks.next().map(chunk => copy chunk),
    database,
    change,
  ) catch error.Error { code: "too_many_files", .. } {
    // The library's 507 would blame the server, and invite a retry.
    fail error.new(403, "Too many documents are stored.", code: "over_quota")
  }
}

pub fn send(request: Request, file: File, name: Str, edit out: http.Stream) {
  attachments.send(request, database.upload_folder(), file, documents.media_type, name, edit out)
}

// Sends the document that `find` gives. A ruling may delete it before it's opened, and the caller
// then gets `find`'s refusal, in place of the library's 503.
pub fn find_and_send(
  request: Request,
  name: Str,
  edit out: http.Stream,
  find: pure fn(State) -> File fails error.Error,
) {
  file = database.read(request, state => find(state))
  send(request, file, name, edit out) catch failure {
    _ = database.read(request, state => find(state))
    fail failure
  }
}
