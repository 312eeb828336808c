// These tests run the real server on a simulated network, disk and clock.
import server/scenarios { TestClient, anonymous, as_user }

with scenarios

const operator_token = "an-operator-token-for-tests"

fn with_server(scene: fn()) {
  scenarios.run(main, settings: ["OPERATOR_TOKENS=olga:{operator_token}"], scene)
}

fn operator() -> TestClient {
  as_user("olga").with_header("authorization", "Bearer {operator_token}")
}

test "only an operator describes the machine" {
  with_server(() => {
    expect anonymous().put("/machine", `{"node_count":10}`).status() == 401
    expect operator().put("/machine", `{"node_count":0}`).status() == 400
    expect operator().put("/machine", `{"node_count":10}`).int_at("node_count") == 10
  })
}
