// A route refuses any query parameter that it doesn't take.
import server/scenarios { anonymous, served_routes }
import server/test_db
import /src/main
import ./helpers/outcomes { expect_refused, expect_unknown_parameter }
import ./helpers/printouts { rework }
import ./helpers/requests {
  add_lot, admin, choose, hire, latest_revision, put_house_type, sign_off,
}
import ./helpers/setups { readme_cottage, waver_over_kettle, with_wired_kitchen }

with main

test "a preview with a misspelled parameter is refused, and doesn't show the standard house" {
  with_wired_kitchen(() => {
    expect_unknown_parameter(
      "options",
      admin().get("/lots/a/preview?options=island&options=no-kettle"),
    )
    expect_unknown_parameter("options", admin().get("/lots/a/preview?options=island"))
    expect_unknown_parameter(
      "optoin",
      admin().get("/lots/a/preview?option=island&optoin=no-kettle"),
    )

    clash = admin().get("/lots/a/preview?option=island&option=no-kettle")
    expect_refused(clash, :clash)
    expect rework(admin().get("/lots/a/preview?option=island")) == ["move kettle"]
    expect rework(admin().get("/lots/a/preview")) == []
  })
}

test "a read isn't answered without a parameter that it sent, unless it's the health check" {
  with_wired_kitchen(() => {
    expect_unknown_parameter("rev", admin().get("/house-types/cottage?rev=1"))
    expect_unknown_parameter("version", admin().get("/lots/a/schedule?version=1"))
    expect_unknown_parameter("house_type", admin().get("/lots?house_type=cottage"))
    for path in ["/house-types/cottage?revision=1", "/lots?limit=1", "/healthz?x=1"] {
      expect admin().get(path).status() == 200
    }
  })
}

test "a choice that's sent as a dry run isn't saved" {
  with_wired_kitchen(() => {
    choice = `{"version": 1, "options": ["island"]}`
    expect_unknown_parameter("dry_run", admin().put("/lots/a/options?dry_run=true", choice))
    lot = admin().get("/lots/a")
    expect lot.int_at("version") == 1 and lot.json_at("options") == "[]"
  })
}

test "each list can still be paged" {
  with_wired_kitchen(() => {
    _ = put_house_type(readme_cottage, code: "villa")
    _ = add_lot("b")
    waver_over_kettle()
    _ = choose("a", 4, [])
    _ = sign_off("a", 5, ["kettle"])

    for path in ["/house-types", "/lots", "/lots/a/versions", "/lots/a/finished-rework"] {
      next = admin().get("{path}?limit=1").text_at("next")
      expect admin().get("{path}?limit=1&after={next}").json_at("items")
        == "[{admin().get(path).json_at("items.1")}]"
    }
  })
}

test "a parameter's name is read as the route would read it, once the caller has signed in" {
  with_wired_kitchen(() => {
    expect rework(admin().get("/lots/a/preview?&%6Fption=island&")) == ["move kettle"]
    expect_unknown_parameter("option[]", admin().get("/lots/a/preview?option%5B%5D=island"))
    expect_unknown_parameter("island", admin().get("/lots/a/preview?island"))
    for query in [
      "=island", "%zz=1", "%ff=1", "option+=island", "?option=island", "a;option=island",
    ] {
      expect admin().get("/lots/a/preview?{query}").status() == 400
    }

    expect admin().get("/house-types/cottage?revision=").int_at("revision") == latest_revision()
    expect admin().get("/lots?after=").body == admin().get("/lots").body
    expect admin().call("HEAD", "/lots?limit=1", "").status() == 200
    expect admin().call("HEAD", "/lots?limt=1", "").status() == 400
    expect anonymous().get("/lots?limt=1").status() == 401
  })
}

test "a repeated write doesn't get its first reply if it adds a parameter" {
  with_wired_kitchen(() => {
    sam = admin().with_header("idempotency-key", "k")
    choice = `{"version": 1, "options": ["island"]}`
    expect sam.put("/lots/a/options", choice).status() == 200
    expect_unknown_parameter("dry_run", sam.put("/lots/a/options?dry_run=true", choice))
  })
}

table working_body(route: Str) -> Str {
  "POST /accounts"                         => `{"name": "Sam", "role": "sales"}`
  "PUT /house-types/:code"                 => readme_cottage
  "PUT /house-types/:code/options/:option" => `{"name": "Nothing", "changes": []}`
  "POST /lots"                             => `{"lot": "b", "house_type": "cottage", "is_mirrored": false}`
  "PUT /lots/:lot/design"                  => `{"version": 2, "house_type": "cottage", "revision": 4, "is_mirrored": true}`
  "PUT /lots/:lot/options"                 => `{"version": 2, "options": []}`
  "POST /lots/:lot/cables"                 => `{"version": 2, "rooms": ["hall"]}`
  "POST /lots/:lot/finished-rework"        => `{"version": 2, "points": ["kettle"]}`
  else                                     => ""
}

// This finds each route by itself. No parameter may be "!", so a route that reads one refuses it
// too, and any other reply has ignored it.
test "no route ignores a query parameter, or saves anything when it refuses one" {
  with_wired_kitchen(() => {
    _ = hire("ann", :estimator)
    _ = choose("a", 1, ["island"])
    (method, pattern) = each(served_routes().filter(((_, pattern)) => pattern != "/healthz"))
    path = pattern
      .replace(":lot", "a")
      .replace(":code", "cottage")
      .replace(":option", "island")
      .replace(":id", "2")
    body = working_body("{method} {pattern}")

    before = test_db.read_rows()
    for name in ["after", "limit", "option", "revision", "Limit", "lot", "version", "dry_run"] {
      reply = admin().call(method, "{path}?{name}=!", body)
      expect reply.status() == 400 and reply.text_at("error").starts_with(name)
    }

    expect test_db.read_rows() == before
    expect admin().call(method, path, body).status() < 300
  })
}
