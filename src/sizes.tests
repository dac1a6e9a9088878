// Scenes about how large an output may be.
import server/scenarios { count_files_containing, move_clock, set_disk_fault }
import ./cast { with_lease }
import ./clients {
  balance, book, dispute, download, is_over, is_refusal, rule, show_job, take_lease, upload,
}

test "an output for 10 credits may have 300,000 bytes, and so may its redo" with scenarios {
  with_lease(cast => {
    expect is_refusal(upload(cast.wes, cast.lease(), "a".repeat(300_001)), 413, "too_large")
    expect upload(cast.will, cast.lease(), "a".repeat(300_001)).status() == 404
    expect show_job(cast.ann, cast.job()).text_at("status") == "leased"
    expect balance(cast.ann) == (90, 10, 0) and count_files_containing("aaaaaaaaaaaaaaaa") == 0
    expect upload(cast.wes, cast.lease(), "a".repeat(300_000)).status() == 201
    expect balance(cast.ann) == (99, 0, 1)

    expect rule(dispute(cast.ann, cast.job(), book(10)).text_at("id"), "redo").status() == 201
    redo = take_lease(cast.will)
    expect is_refusal(upload(cast.will, redo, "b".repeat(300_001)), 413, "too_large")
    expect upload(cast.will, redo, "b".repeat(300_000)).status() == 201
    expect download(cast.ann, cast.job()).body == "b".repeat(300_000)
  })
}

test "an output's size is checked after its text and its lease, and needs no room" with scenarios {
  with_lease(cast => {
    path = "/leases/{cast.lease()}/output"
    binary = List.filled(300_001, u8(0xff))
    expect is_refusal(cast.wes.client.call_with_bytes("PUT", path, binary), 422, "not_text")
    expect is_refusal(upload(cast.wes, cast.lease(), " ".repeat(300_001)), 422, "no_pages")

    // Every byte counts, even those of blank pages.
    padded = "é\u{c}" + " ".repeat(299_998)
    set_disk_fault(:full, optional: true)
    expect is_refusal(upload(cast.wes, cast.lease(), padded), 413, "too_large")
    move_clock(10m)
    expect is_over(upload(cast.wes, cast.lease(), padded))
  })
}
