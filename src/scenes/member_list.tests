// The head's list of members.
import server/scenarios { Reply, anonymous, move_clock }
import ./server { start_with_head, with_old_server, with_server }
import ./steps { all_members, invite, join, listed, log_in, set_role, sign_up, yellow }

fn members_on(page: Reply) -> List<Text> { listed(page, "members", "name role") }

test "a new head can find an account that the old one put in the lab" with scenarios {
  with_server(() => {
    (old_head, spare, ann) = (log_in("head"), sign_up("spare"), sign_up("Ann"))
    _ = set_role(old_head, "spare", "lab")
    start_with_head("pat")
    pat = log_in("pat")
    _ = invite(pat, "di")

    expect members_on(pat.get("/members"))
      == ["head panelist", "spare lab", "Ann panelist", "pat head"]
    first = pat.get("/members?limit=3")
    expect members_on(first) == ["head panelist", "spare lab", "Ann panelist"]
    expect pat.get("/members?limit=3&from={first.text_at("next")}").body
      == `{"members":[{"name":"pat","role":"head"}]}`

    for member in [spare, ann, old_head] { expect member.get("/members").status() == 403 }
    expect anonymous().get("/members").status() == 401

    expect set_role(pat, "spare", "panelist").status() == 204
    expect members_on(pat.get("/members"))[1] == "spare panelist"
    expect spare.get("/colors").status() == 403
  })
}

test "the members are paged like the colors, and only the head's paging is read" with scenarios {
  with_server(() => {
    (head, lee) = (log_in("head"), sign_up("lee"))
    _ = set_role(head, "lee", "lab")
    for _ in 0..2 { _ = head.post("/colors", yellow) }
    other_cursor = head.get("/colors?limit=1").text_at("next")

    whole = head.get("/members")
    for query in ["limit=2", "from=", "from=zzz", "from=%00", "from={other_cursor}"] {
      expect head.get("/members?{query}").body == whole.body
    }

    for query in ["limit=0", "limit=101", "limit=x"] {
      expect head.get("/members?{query}").status() == 400
      expect lee.get("/members?{query}").status() == 403
    }
  })
}

test "an older server's members are all listed, even one who can't be given a role" with scenarios {
  with_old_server(() => {
    expect all_members(log_in("pat")) == [
      "head head",
      "ann panelist",
      "bo panelist",
      "cy panelist",
      "dee@example.com panelist",
      "pat head",
    ]
  })
}

test "members are listed as they joined, even if the clock is set back" with scenarios {
  with_old_server(() => {
    earlier = all_members(log_in("pat"))
    (eve, flo) = (invite(log_in("pat"), "eve"), invite(log_in("pat"), "flo"))
    _ = join(flo, "flo password")
    move_clock(-2h)
    _ = join(eve, "eve password")
    move_clock(-2h)
    start_with_head("sam")
    expect all_members(log_in("sam"))
      == earlier.map(each => each.replace(" head", " panelist"))
        + ["flo panelist", "eve panelist", "sam head"]
  })
}
