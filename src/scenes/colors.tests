// Entering colors, and listing them.
import server/scenarios { anonymous }
import ./server { with_server }
import ./steps { log_in, sign_up, yellow }

test "only the lab enters a color, and its reading has to be in range" with scenarios {
  with_server(() => {
    lab = log_in("head")
    expect lab.post("/colors", yellow).json_at("standard") == `{"l":80.00,"a":0.00,"b":80.00}`
    for lightness in ["100.01", "-1", "80.001", "1e30"] {
      expect lab.post("/colors", yellow.replace(`"l":80`, `"l":` + lightness)).status() == 400
    }

    expect lab.post("/colors", yellow.replace("Cadmium Yellow", " ")).status() == 400
    expect sign_up("ann").post("/colors", yellow).status() == 403
    expect anonymous().post("/colors", yellow).status() == 401
  })
}

test "the lab lists its colors a page at a time" with scenarios {
  with_server(() => {
    lab = log_in("head")
    ids = [0, 1, 2].map(_ => lab.post("/colors", yellow).text_at("id"))
    first = lab.get("/colors?limit=2")
    expect first.int_at("colors.size") == 2
    expect lab.get("/colors?from={first.text_at("next")}").text_at("colors.0.id") == ids[2]
    expect lab.get("/colors/{ids[1]}").text_at("name") == "Cadmium Yellow"
    expect lab.get("/colors/missing").status() == 404
  })
}
