// Helpers for scenes, which run the real server on a simulated network, disk and clock.
import json
import server/scenarios { Reply, TestClient, as_user }

const admin_token = "the-administrators-token"

pub const server_settings: List<Text> = ["ADMIN_TOKENS=root:{admin_token}"]

pub fn admin() -> TestClient { with_token("root", admin_token) }

pub fn with_token(name: Str, token: Str) -> TestClient {
  as_user(name).with_header("authorization", "Bearer {token}")
}

pub fn create_account(by: TestClient, name: Str, role: Str) -> Reply {
  by.post("/admin/accounts", json.object().put("name", name).put("role", role).finish())
}

pub data User { id: Text, client: TestClient }

pub fn new_user(name: Str, role: Str) -> User {
  created = create_account(admin(), name, role)
  User { id: created.text_at("id"), client: with_token(name, created.text_at("token")) }
}

pub fn is_refusal(reply: Reply, status: Int, code: Str) -> Bool {
  reply.status() == status and reply.text_at("error") == code
}
