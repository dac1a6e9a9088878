// The ways that scenes begin. Each starts the real server, and most add the same three people.
import server/scenarios { wait }
import ./clients {
  User, ask_for_job, balance, book, expiry, new_publisher, new_user, server_settings, server_time,
  submit,
}
import ./main

pub data GivenLease { id: Text, given_at: Moment }

// Ann is a publisher, and Wes and Will are workers. The scene began with Ann's `jobs`, and with
// Wes's `leases` on them.
pub data Cast {
  ann: User,
  wes: User,
  will: User,
  jobs: List<Text> = [],
  leases: List<GivenLease> = [],
}

// The id of the first job, which is the only one in most scenes.
pub fn Cast.job(self) -> Text { @jobs[0] }

// The id of Wes's lease on that job.
pub fn Cast.lease(self) -> Text { @leases[0].id }

pub fn Cast.given_at(self) -> Moment { @leases[0].given_at }

// Waits until the clock says that it's this long since that lease was given.
pub fn Cast.wait_until(self, age: Duration) { wait(@given_at() + age - server_time()) }

pub fn with_server(scene: fn()) { scenarios.run(main.main, settings: server_settings, scene) }

// Ann bought that many credits, and has no jobs.
pub fn with_cast(credits: Int, scene: fn(Cast)) {
  with_server(() => {
    scene(Cast {
      ann: new_publisher("ann", credits),
      wes: new_user("wes", "worker"),
      will: new_user("will", "worker"),
    })
  })
}

// Ann bought 10 credits, and has 6 reserved for her "novel", which is queued.
pub fn with_job(scene: fn(Cast)) {
  with_cast(10, cast => {
    scene(Cast { ..cast, jobs: [submit(cast.ann, "novel", book(6)).text_at("id")] })
  })
}

// Ann bought 100 credits, and submitted 10 pages under each reference. Wes has just leased those.
pub fn with_leases(references: [Str], scene: fn(Cast)) {
  with_cast(100, cast => {
    jobs = references.map(reference => submit(cast.ann, reference, book(10)).text_at("id"))
    leases = jobs.map(_ => {
      given = ask_for_job(cast.wes)
      GivenLease { id: given.text_at("id"), given_at: expiry(given) - 10m }
    })

    expect balance(cast.ann) == (100 - 10 * jobs.size, 10 * jobs.size, 0)
    scene(Cast { ..cast, jobs, leases })
  })
}

pub fn with_lease(scene: fn(Cast)) { with_leases(["novel"], scene) }
