// These tests run the real server on a simulated network, disk and clock.
import server/access_test { Customer }
import server/request_search
import server/scenarios { anonymous, kill, start }
import ./clients { sign_up }

with scenarios

fn with_server(scene: fn()) { scenarios.run(main, scene) }

test "a member founds up to ten orchestras, which outlast a crash" {
  with_server(() => {
    expect anonymous().post("/orchestras", `{"name":"Sinfonia"}`).status() == 401
    lib = sign_up("lib")
    expect lib.post("/orchestras", `{"name":" "}`).status() == 400
    for _ in 0..10 {
      expect lib.post("/orchestras", `{"name":"Sinfonia"}`).status() == 201
    }

    kill()
    start([])
    expect lib.post("/orchestras", `{"name":"Sinfonia"}`).status() == 409
  })
}

fn set_up_customer(name: Str) -> Customer { Customer { people: [sign_up(name)] } }

test "each route keeps orchestras apart" {
  set_time_limit(5m)
  access_test.run(with_server, set_up_customer)
}

test "no sequence of requests breaks a rule" (seed: request_search.Seed) {
  request_search.run(with_server, seed, set_up_customer)
}
