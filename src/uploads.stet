// Receiving a document. It's held in memory, so that the bytes that are stored are the same ones
// that were examined.
import error
import server/attachments { File }
import server/http { Request, Response, SignedIn }
import server/saved_state
import ./documents { Examined }
import ./state { State, database }

pub const options = http.Options { max_body: documents.max_bytes }

// What one publisher's unfinished manuscripts may add up to.
pub const quota = attachments.Options { max_bytes_per_owner: 1 << 30, max_files_per_owner: 100_000 }

// A body is written in chunks, so that it's never in memory twice.
const chunk_size = 256 << 10

pub fn examine(request: Request, body: http.Body) -> Examined {
  request.compute(() => documents.examine(body.bytes))
}

// Writes the body to a file that counts against `owner`'s quota, and then makes the change. The
// file is deleted unless the change puts it in a row.
pub fn save(
  caller: SignedIn<Text>,
  owner: Str,
  body: http.Body,
  change: saved_state.EditWith<State, File, Response>,
) -> Response {
  var chunks = body.bytes.chunks(chunk_size)
  folder = database.upload_folder()
  attachments.create(
    caller,
    owner,
    folder,
    documents.max_bytes,
    () => chunks.next().map(chunk => copy chunk),
    database,
    change,
  ) catch error.Error { code: "too_many_files", .. } {
    // The library's 507 would blame the server, and invite a retry.
    fail error.new(403, "Too many documents are stored.", code: "over_quota")
  }
}
