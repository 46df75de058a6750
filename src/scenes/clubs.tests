// Founding a club, and who is in it.
import server/scenarios { anonymous }
import ./helpers { found_club, sign_up, with_server }

test "someone who is signed in can found a club" with scenarios {
  with_server(() => {
    ann = sign_up("ann")
    expect ann.post("/clubs", `{"name":"Hilltop"}`).text_at("name") == "Hilltop"
    expect ann.get("/clubs").text_at("items.0.role") == "owner"
    expect ann.post("/clubs", `{"name":" "}`).status() == 400
    expect anonymous().post("/clubs", `{"name":"Hilltop"}`).status() == 401

    for _ in 1..20 { expect ann.post("/clubs", `{"name":"More"}`).status() == 201 }
    expect ann.post("/clubs", `{"name":"Too many"}`).text_at("error") == "quota"
  })
}

test "a club's owner says who its members are, and a member may leave" with scenarios {
  with_server(() => {
    club = found_club("ann")
    members = "{club.path}/members"
    (bo, bos_seat) = club.add_member("bo")
    (cy, cys_seat) = club.add_member("cy")
    expect bo.get(members).int_at("items.size") == 3
    expect club.owner.post(members, `{"name":"bo"}`).status() == 409
    expect club.owner.post(members, `{"name":"nobody"}`).status() == 422
    expect bo.delete(cys_seat).status() == 403

    expect club.owner.delete(cys_seat).status() == 204
    expect cy.get(members).status() == 404
    expect bo.post(members, `{"name":"cy"}`).status() == 403
    expect bo.delete(bos_seat).status() == 204

    owner_id = club.owner.get(members).text_at("items.0.id")
    expect club.owner.delete("{members}/{owner_id}").text_at("error") == "is_owner"
  })
}

test "an owner is told why an email address can't be added" with scenarios {
  with_server(() => {
    club = found_club("ann")
    for name in ["nobody@example.org", "@nobody"] {
      refusal = club.ask_to_add(name)
      expect refusal.status() == 422 and refusal.text_at("error") == "no_such_user"
      expect refusal.text_at("message")
        == "an account named by an email address can't be added, so they should sign up under another name"
    }

    expect club.ask_to_add("nobody").text_at("message") == "nobody has that name"
  })
}
