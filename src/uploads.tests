// Scenes about the headers that a document may be sent with.
import server/scenarios
import ./cast { with_server }
import ./clients {
  User, balance, book, download, fetch, new_publisher, new_user, submit, take_lease, upload,
  with_header,
}

const document = "one\u{c}two\u{c}three\u{c}"

// A header and a body that a client might send `document` with.
data Sending { header: Text, value: Text, body: Text }

const form = "--b\r\nContent-Disposition: form-data; name=\"f\"\r\n\r\n{document}\r\n--b--\r\n"

const sendings: List<Sending> = [
  Sending { header: "content-type", value: "text/plain; charset=utf-8", body: document },
  Sending { header: "content-type", value: "application/octet-stream", body: document },
  Sending { header: "content-type", value: "application/x-www-form-urlencoded", body: document },
  Sending { header: "content-encoding", value: "identity", body: document },
  Sending { header: "content-range", value: "bytes 0-3/14", body: "one\u{c}" },
  Sending { header: "content-range", value: "bytes 8-13/*", body: "three\u{c}" },
  Sending { header: "content-type", value: "multipart/form-data; boundary=b", body: form },
  Sending { header: "content-type", value: "Multipart/Mixed; boundary=b", body: form },
  // Unlike gzip's, Brotli's bytes can be UTF-8. These only stand in for them.
  Sending { header: "content-encoding", value: "br", body: "packed" },
]

fn Sending.by(self, user: User) -> User { with_header(user, @header, @value) }

test "however a manuscript is sent, it's queued just as it was written, or is refused"
    with scenarios {
  sending = sendings[each(0..sendings.size)]
  with_server(() => {
    (ann, wes) = (new_publisher("ann", 9), new_user("wes", "worker"))
    status = submit(sending.by(ann), "a", sending.body).status()
    if sending.body == document {
      expect status == 201
    } else {
      expect 400 <= status < 500 and balance(ann) == (9, 0, 0)
      expect submit(ann, "a", document).status() == 201
    }

    expect fetch(wes, take_lease(wes)).body == document
    expect balance(ann) == (6, 3, 0)
  })
}

test "however an output is sent, it's published just as it was written, or is refused"
    with scenarios {
  sending = sendings[each(0..sendings.size)]
  with_server(() => {
    (ann, wes) = (new_publisher("ann", 9), new_user("wes", "worker"))
    job = submit(ann, "a", book(5)).text_at("id")
    lease = take_lease(wes)
    status = upload(sending.by(wes), lease, sending.body).status()
    if sending.body == document {
      expect status == 201
    } else {
      expect 400 <= status < 500 and balance(ann) == (4, 5, 0)
      expect upload(wes, lease, document).status() == 201
    }

    expect download(ann, job).body == document and balance(ann) == (6, 0, 3)
  })
}
