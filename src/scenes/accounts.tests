// Signing up, logging in and logging out.
import server/scenarios { anonymous, as_user }
import ./helpers { ask_to_join, ask_to_log_in, found_club, listed, with_server }

test "someone who logs out gets back in by their password, and their name in any case"
    with scenarios {
  with_server(() => {
    club = found_club("ann")
    expect club.owner.post("/logout", "").status() < 300
    expect club.owner.get("/clubs").status() == 401

    taken = ask_to_join("ANN")
    expect taken.status() == 409 and taken.text_at("error") == "taken"
    refusal = ask_to_log_in("ann", "the wrong password")
    expect refusal.status() == 401 and refusal.text_at("error") == "bad_password"

    ann = as_user("ann").with_login(ask_to_log_in("ANN", "ann password"))
    expect listed(ann.get("/clubs"), ["name", "role"]) == ["ann's club owner"]
  })
}

test "someone can sign up with a form" with scenarios {
  with_server(() => {
    joined = anonymous().post("/join", "name=ann&password=a+long+password", :form)
    expect as_user("ann").with_login(joined).post("/clubs", `{"name":"Hilltop"}`).status() == 201
  })
}

test "nobody signs up with an @ in their name" with scenarios {
  with_server(() => {
    for name in ["bob@example.org", "K1ABC@HILL", "k1abc@", "@k1abc"] {
      refusal = ask_to_join(name)
      expect refusal.status() == 400 and refusal.text_at("error") == "bad_name"
      expect refusal.text_at("message") == "a name can't have an @"
      expect ask_to_log_in(name).status() == 401
    }

    by_form = anonymous().post("/join", "name=bob%40example.org&password=a+long+password", :form)
    expect by_form.text_at("error") == "bad_name"

    club = found_club("ann")
    for name in ["bob.smith", "bob smith", "José"] {
      expect ask_to_join(name).status() == 200
      expect club.ask_to_add(name).status() == 201
    }
  })
}

test "a sign-up whose name can't be read gets bad_name" with scenarios {
  with_server(() => {
    for body in [
      "[",
      "\{}",
      `{"name":3}`,
      `{"name":"a@b","name":"a","password":"a long password"}`,
    ] {
      expect anonymous().post("/join", body).text_at("error") == "bad_name"
    }
  })
}

// Any text seldom looks like something that a library treats specially, so these do.
const name_parts: List<Text> = [
  "bob",
  "K1",
  "@",
  ".",
  "example.org",
  " ",
  "+",
  "/",
  ":",
  "%40",
  "é",
  "e\u{301}",
  "İ",
  "ß",
  "＠",
]

test "whoever signs up can be added to a club by that name" (drawn: [Text; 8]) with scenarios {
  with_server(() => {
    club = found_club("ann")
    parts = name_parts + drawn[..2]
    for name in parts.flat_map(first => parts.map(second => first + second)) + drawn[..] {
      joined = ask_to_join(name)
      if joined.status() == 200 {
        expect club.ask_to_add(name).text_at("id") == joined.text_at("id")
      } else {
        expect joined.text_at("error") is "bad_name" | "taken"
      }
    }
  })
}
