// These tests run the real server on a simulated network, disk and clock.
import server/scenarios { TestClient, anonymous, as_user }

fn with_server(scene: fn()) {
  scenarios.run(main, settings: ["HEAD_NAME=head", "HEAD_PASSWORD=head password"], scene)
}

fn sign_up(name: Str) -> TestClient {
  as_user(name).with_login(anonymous().post("/join", "name={name}&password={name}+password", :form))
}

fn log_in(name: Str) -> TestClient {
  as_user(name)
    .with_login(anonymous().post("/login", "name={name}&password={name}+password", :form))
}

const yellow = `{"name":"Cadmium Yellow","standard":{"l":80,"a":0,"b":80}}`

test "only the lab enters a color, and its reading has to be in range" with scenarios {
  with_server(() => {
    lab = log_in("head")
    expect lab.post("/colors", yellow).json_at("standard") == `{"l":80.00,"a":0.00,"b":80.00}`
    for lightness in ["100.01", "-1", "80.001", "1e30"] {
      expect lab.post("/colors", yellow.replace(`"l":80`, `"l":` + lightness)).status() == 400
    }

    expect lab.post("/colors", yellow.replace("Cadmium Yellow", " ")).status() == 400
    expect sign_up("ann").post("/colors", yellow).status() == 403
    expect anonymous().post("/colors", yellow).status() == 401
  })
}

test "the lab lists its colors a page at a time" with scenarios {
  with_server(() => {
    lab = log_in("head")
    ids = [0, 1, 2].map(_ => lab.post("/colors", yellow).text_at("id"))
    first = lab.get("/colors?limit=2")
    expect first.int_at("colors.size") == 2
    expect lab.get("/colors?from={first.text_at("next")}").text_at("colors.0.id") == ids[2]
    expect lab.get("/colors/{ids[1]}").text_at("name") == "Cadmium Yellow"
    expect lab.get("/colors/missing").status() == 404
  })
}

test "only the head says who is in the lab" with scenarios {
  with_server(() => {
    (head, lee, _) = (log_in("head"), sign_up("lee"), sign_up("ann"))
    expect lee.put("/members/lee/role", `{"role":"lab"}`).status() == 403
    expect head.put("/members/lee/role", `{"role":"lab"}`).status() == 204
    expect lee.post("/colors", yellow).status() == 201
    expect lee.put("/members/ann/role", `{"role":"lab"}`).status() == 403

    expect head.put("/members/lee/role", `{"role":"head"}`).status() == 400
    expect head.put("/members/head/role", `{"role":"lab"}`).status() == 403
    expect head.put("/members/lee/role", `{"role":"panelist"}`).status() == 204
    expect lee.get("/colors").status() == 403
  })
}
