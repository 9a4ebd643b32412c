// These tests run the real server on a simulated network, disk and clock.
import server/scenarios { TestClient, anonymous, as_user }

fn with_server(scene: fn()) {
  scenarios.run(main, settings: ["HEAD_NAME=head", "HEAD_PASSWORD=head password"], scene)
}

fn sign_up(name: Str) -> TestClient {
  as_user(name).with_login(anonymous().post("/join", "name={name}&password={name}+password", :form))
}

fn log_in(name: Str) -> TestClient {
  as_user(name)
    .with_login(anonymous().post("/login", "name={name}&password={name}+password", :form))
}

const yellow = `{"name":"Cadmium Yellow","standard":{"l":80,"a":0,"b":80}}`

test "only the lab enters a color, and its reading has to be in range" with scenarios {
  with_server(() => {
    lab = log_in("head")
    expect lab.post("/colors", yellow).json_at("standard") == `{"l":80.00,"a":0.00,"b":80.00}`
    for lightness in ["100.01", "-1", "80.001", "1e30"] {
      expect lab.post("/colors", yellow.replace(`"l":80`, `"l":` + lightness)).status() == 400
    }

    expect lab.post("/colors", yellow.replace("Cadmium Yellow", " ")).status() == 400
    expect sign_up("ann").post("/colors", yellow).status() == 403
    expect anonymous().post("/colors", yellow).status() == 401
  })
}
