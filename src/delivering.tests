// Scenes in which a worker uploads an output, and its publisher is charged.
import tasks
import server/scenarios { move_clock }
import ./cast { with_job, with_server }
import ./clients {
  balance, book, download, give_up, is_over, is_refusal, new_publisher, new_user, show_job, submit,
  take_lease, upload,
}

test "an output is charged for its pages, up to the 6 that were reserved" with scenarios {
  (pages, charge) = each((1, 1), (4, 4), (6, 6), (7, 6), (500, 6))
  with_job(cast => {
    expect is_refusal(download(cast.ann, cast.job()), 409, "not_done")
    output = book(pages, "converted") + "\u{c} \u{c}"
    expect upload(cast.wes, take_lease(cast.wes), output).int_at("verified_pages") == pages

    job = show_job(cast.ann, cast.job())
    expect job.text_at("status") == "done" and job.int_at("verified_pages") == pages
    expect job.int_at("charged") == charge and job.int_at("reserved") == 0
    expect balance(cast.ann) == (10 - charge, 0, charge)
    expect download(cast.ann, cast.job()).body == output
  })
}

test "pages with nothing to see are neither published as a book nor charged" with scenarios {
  with_server(() => {
    (ann, wes) = (new_publisher("ann", 100), new_user("wes", "worker"))
    job = submit(ann, "a", "one\u{c}two\u{c}three").text_at("id")
    lease = take_lease(wes)
    expect is_refusal(upload(wes, lease, "\u{feff}"), 422, "no_pages")
    expect balance(ann) == (97, 3, 0)

    output = "\u{feff}\u{c}one\u{c}\u{a0}\n\u{c}two"
    receipt = upload(wes, lease, output)
    expect receipt.status() == 201 and receipt.int_at("verified_pages") == 2
    expect balance(ann) == (98, 0, 2) and download(ann, job).body == output
  })
}

test "a receipt has the output's SHA-256, and a repeat gets the same one" with scenarios {
  with_job(cast => {
    lease = take_lease(cast.wes)
    receipt = upload(cast.wes, lease, "abc")
    expect receipt.text_at("sha256")
      == "ba7816bf8f01cfea414140de5dae2223b00361a396177a9cb410ff61f20015ad"
    expect upload(cast.wes, lease, "abc").body == receipt.body
  })
}

test "an upload that's repeated, at once or later, is charged once" with scenarios {
  with_job(cast => {
    lease = take_lease(cast.wes)
    statuses =
      simulate(only: [], () => tasks.map_index(3, _ => upload(cast.wes, lease, book(4)).status()))
    expect statuses.sorted() == [200, 200, 201]

    move_clock(48h)
    expect upload(cast.wes, lease, book(4)).status() == 200
    expect is_over(upload(cast.wes, lease, book(5)))
    expect is_over(give_up(cast.wes, lease))
    expect balance(cast.ann) == (6, 0, 4) and download(cast.ann, cast.job()).body == book(4)
  })
}

test "an upload that can't be verified costs nothing, and leaves the lease live" with scenarios {
  with_job(cast => {
    lease = take_lease(cast.wes)
    expect is_refusal(upload(cast.wes, lease, "\u{c}\u{c}"), 422, "no_pages")
    expect upload(cast.will, lease, book(2)).status() == 404
    expect balance(cast.ann) == (4, 6, 0)
    expect upload(cast.wes, lease, book(2)).status() == 201
  })
}

// This is what `curl -C 8 -T` sends to resume an upload that was cut off.
test "the rest of an interrupted upload isn't published as the whole output" with scenarios {
  with_job(cast => {
    lease = take_lease(cast.wes)
    resuming = cast.wes.client.with_header("content-range", "bytes 8-12/13")
    expect resuming.put("/leases/{lease}/output", "three", :text).status() == 400
    expect balance(cast.ann) == (4, 6, 0)
    expect upload(cast.wes, lease, "one\u{c}two\u{c}three").int_at("verified_pages") == 3
  })
}
