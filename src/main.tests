// Scenes about the server as a whole.
import server/scenarios { anonymous, count_writes_containing }
import ./clients { admin, create_account, is_refusal, new_user, server_settings, with_token }

fn with_server(scene: fn()) { scenarios.run(main, settings: server_settings, scene) }

test "only an administrator creates accounts" with scenarios {
  with_server(() => {
    expect create_account(anonymous(), "eve", "worker").status() == 401
    expect create_account(with_token("eve", "a-token-nobody-issued"), "eve", "worker").status()
      == 401
    for role in ["publisher", "worker"] {
      expect create_account(new_user(role, role).client, "eve", "worker").status() == 403
    }
  })
}

test "an account needs a name of its own, and a role other than administrator" with scenarios {
  with_server(() => {
    expect create_account(admin(), "ann", "publisher").status() == 201
    expect is_refusal(create_account(admin(), "ann", "worker"), 409, "name_taken")
    expect create_account(admin(), " ", "worker").status() == 400
    expect create_account(admin(), "bo", "admin").status() == 400
  })
}

test "a token is never written to the disk" with scenarios {
  with_server(() => {
    created = create_account(admin().with_header("idempotency-key", "k"), "annabel", "publisher")
    expect count_writes_containing("annabel") > 0
    expect count_writes_containing(created.text_at("token")) == 0
  })
}
