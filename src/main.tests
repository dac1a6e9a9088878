// Scenes about the server as a whole.
import tasks
import server/scenarios { anonymous, count_writes_containing }
import ./clients {
  admin, balance, create_account, is_refusal, new_publisher, new_user, server_settings, top_up,
  with_token,
}

fn with_server(scene: fn()) { scenarios.run(main, settings: server_settings, scene) }

test "only an administrator creates accounts" with scenarios {
  with_server(() => {
    expect create_account(anonymous(), "eve", "worker").status() == 401
    expect create_account(with_token("eve", "a-token-nobody-issued"), "eve", "worker").status()
      == 401
    for role in ["publisher", "worker"] {
      expect create_account(new_user(role, role).client, "eve", "worker").status() == 403
    }
  })
}

test "an account needs a name of its own, and a role other than administrator" with scenarios {
  with_server(() => {
    expect create_account(admin(), "ann", "publisher").status() == 201
    expect is_refusal(create_account(admin(), "ann", "worker"), 409, "name_taken")
    expect create_account(admin(), " ", "worker").status() == 400
    expect create_account(admin(), "bo", "admin").status() == 400
  })
}

test "a token is never written to the disk" with scenarios {
  with_server(() => {
    created = create_account(admin().with_header("idempotency-key", "k"), "annabel", "publisher")
    expect count_writes_containing("annabel") > 0
    expect count_writes_containing(created.text_at("token")) == 0
  })
}

test "a token that's replaced or revoked no longer signs in" with scenarios {
  with_server(() => {
    ann = new_user("ann", "publisher")
    path = "/admin/accounts/{ann.id}/token"
    expect ann.client.post(path, "").status() == 403

    renewed = with_token("ann", admin().post(path, "").text_at("token"))
    expect ann.client.get("/admin/accounts").status() == 401
    expect renewed.get("/admin/accounts").status() == 403

    expect admin().delete(path).status() == 204
    expect renewed.get("/admin/accounts").status() == 401
    expect admin().get("/admin/accounts").json_at("items.0.has_token") == "false"
    expect admin().delete("/admin/accounts/nobody/token").status() == 404
  })
}

test "accounts are listed in pages, oldest first" with scenarios {
  with_server(() => {
    for name in ["c", "a", "b"] { _ = new_user(name, "worker") }
    first = admin().get("/admin/accounts?limit=2")
    expect first.int_at("items.size") == 2 and first.text_at("items.0.name") == "c"
    second = admin().get("/admin/accounts?limit=2&from={first.text_at("next")}")
    expect second.text_at("items.0.name") == "b" and second.json_at("next") == "null"
  })
}

test "a payment is credited once, however often it's sent" with scenarios {
  with_server(() => {
    (ann, bo) = (new_user("ann", "publisher"), new_user("bo", "publisher"))
    statuses = simulate(only: [], () => {
      tasks.map_index(3, _ => top_up(admin(), ann.id, "invoice 1", 50).status())
    })

    expect statuses.sorted() == [200, 200, 201]
    expect is_refusal(top_up(admin(), ann.id, "invoice 1", 60), 409, "reference_taken")
    expect is_refusal(top_up(admin(), bo.id, "invoice 1", 50), 409, "reference_taken")
    expect top_up(admin(), ann.id, "invoice 2", 5).int_at("available") == 55
    expect balance(ann) == (55, 0, 0) and balance(bo) == (0, 0, 0)
    expect admin().get("/admin/accounts/{ann.id}/balance").int_at("purchased") == 55
  })
}

test "only an administrator adds credits, to a publisher, and within the limit" with scenarios {
  with_server(() => {
    (ann, wes) = (new_publisher("ann", 1), new_user("wes", "worker"))
    expect top_up(ann.client, ann.id, "a", 5).status() == 403
    expect top_up(admin(), wes.id, "a", 5).status() == 404
    for credits in [0, -5, 1_000_000_000_001] {
      expect top_up(admin(), ann.id, "a", credits).status() == 400
    }

    expect is_refusal(top_up(admin(), ann.id, "a", 1_000_000_000_000), 409, "too_many_credits")
    expect balance(ann) == (1, 0, 0)
    expect wes.client.get("/balance").status() == 403 and admin().get("/balance").status() == 403
  })
}
