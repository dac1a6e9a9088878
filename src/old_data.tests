// Scenes on test/old_data, which was written by the release that counted invisible pages. Ann
// bought 10 credits there, and Wes and Will are workers. Each of her three jobs was estimated at 2
// pages:
// - "blank" has only invisible pages. Wes published a byte order mark for it, which cost a credit.
// - Wes has just given up "dropped".
// - Wes has just leased "leased".
import time
import server/scenarios { move_clock, start, stored_rows, wait }
import ./clients {
  User, admin, ask_for_job, give_up, balance, is_refusal, server_settings, server_time, submit,
  upload, with_token,
}
import ./main

const saved_files = embed "../test/old_data/"
const saved_at = "2027-01-06T14:31:13Z"
const finished_lease = "066467931978681a7b673902402e03ae"
const live_lease = "06646793199b904d89fcf23e0d86b93f"

data Cast { ann: User, wes: User, will: User }

fn sign_in_again(position: Int) -> User {
  id = admin().get("/admin/accounts").text_at("items.{position}.id")
  account = admin().post("/admin/accounts/{id}/token", "")
  User { id, client: with_token(account.text_at("name"), account.text_at("token")) }
}

fn with_old_data(scene: fn(Cast)) {
  scenarios.run(main.main, autostart: false, settings: server_settings, () => {
    for (name, contents) in saved_files { scenarios.write_file("data/{name}", contents) }
    move_clock((time.parse(saved_at) else panic("it isn't a time")) - server_time())
    start([])
    scene(Cast { ann: sign_in_again(0), wes: sign_in_again(1), will: sign_in_again(2) })
  })
}

test "old jobs keep their estimates and charges, and an old lease is still live" with scenarios {
  with_old_data(cast => {
    expect balance(cast.ann) == (5, 4, 1)
    expect upload(cast.wes, live_lease, "a\u{c}\u{a0}\u{c}b").int_at("verified_pages") == 2
    expect balance(cast.ann) == (5, 2, 3)
  })
}

test "an old job is held back from the worker that tried it" with scenarios {
  with_old_data(cast => {
    wait(1s)

    // sorted
    expect stored_rows("jobs").count(row => row.value.contains("[\"{cast.wes.id}\"]")) == 1
    expect give_up(cast.wes, live_lease).status() == 204
    wait(31s)
    new = submit(cast.ann, "new", "words").text_at("id")
    expect ask_for_job(cast.wes).text_at("job") == new and ask_for_job(cast.wes).status() == 204
    for _ in 0..2 { expect ask_for_job(cast.will).int_at("attempt") == 2 }
  })
}

test "a blank document that was once accepted can still be sent again" with scenarios {
  with_old_data(cast => {
    expect submit(cast.ann, "blank", "\u{feff}\u{c}\u{a0}").status() == 200
    expect upload(cast.wes, finished_lease, "\u{feff}").int_at("verified_pages") == 1

    for refused in [
      submit(cast.ann, "blank", "\u{feff}"),
      submit(cast.ann, "new", "\u{feff}\u{c}\u{a0}"),
      upload(cast.wes, finished_lease, "\u{a0}"),
      upload(cast.will, finished_lease, "\u{feff}"),
      upload(cast.wes, live_lease, "\u{feff}"),
    ] {
      expect is_refusal(refused, 422, "no_pages")
    }

    expect balance(cast.ann) == (5, 4, 1)
  })
}
