// Accounts, their tokens, and what each role may do.
import server/access_test { Customer }
import server/scenarios { TestClient, anonymous }
import /src/access { Role }
import /src/main { admin_token, with_server }
import /src/samples { remove, two_story_plan }
import ./helpers/requests {
  add_lot, admin, change_design, choose, hire, put_option, put_plan, sign_off, wire, with_token,
}
import ./helpers/setups { with_two_story_lots }

with main

// ## Accounts

test "only an admin hands out tokens, and a replaced or revoked one stops working" {
  with_server(() => {
    ann = hire("ann", :estimator)
    expect anonymous().post("/accounts/2/token", "").status() == 401
    expect ann.post("/accounts/2/token", "").status() == 403

    renewed = with_token("ann", admin().post("/accounts/2/token", "").text_at("token"))
    expect ann.delete("/accounts/2/token").status() == 401
    expect renewed.delete("/accounts/2/token").status() == 403
    expect admin().delete("/accounts/2/token").status() == 204
    expect renewed.delete("/accounts/2/token").status() == 401
  })
}

test "the first admin isn't told that their token is revoked while it still works" {
  with_server(() => {
    expect admin().delete("/accounts/1/token").status() == 409
    expect admin().post("/accounts/1/token", "").text_at("code") == "token_is_a_setting"
  })
}

test "an account that doesn't exist has no token to replace or revoke" {
  with_server(() => {
    expect admin().post("/accounts/99/token", "").status() == 404
    expect admin().delete("/accounts/99/token").status() == 404
  })
}

test "any account's token stops working exactly when the reply says that it's replaced or revoked" {
  with_server(() => {
    var holders: List<TestClient> = [admin()]
    for role in Role.all { holders.push(hire("a new {role}", role)) }

    is_replaced = each(true, false)
    for at, holder in holders {
      path = "/accounts/{at + 1}/token"
      reply = if is_replaced { admin().post(path, "") } else { admin().delete(path) }
      expect holder.get("/lots").status() == if reply.status() < 300 { 401 } else { 200 }
    }
  })
}

test "an admin lists the accounts by number, a page at a time" {
  with_server(() => {
    _ = hire("Wiring 1", :electrician)
    _ = admin().post("/accounts", `{"name": "Sales desk", "role": "sales"}`)
    accounts = [
      `{"id":1,"name":"admin","role":"admin","has_token":true}`,
      `{"id":2,"name":"Wiring 1","role":"electrician","has_token":true}`,
      `{"id":3,"name":"Sales desk","role":"sales","has_token":false}`,
    ]

    expect admin().get("/accounts").body == `{"items":[` + accounts.join(",") + "]}"
    page = admin().get("/accounts?limit=2")
    expect page.json_at("items") == "[{accounts[..2].join(",")}]"
    expect admin().get("/accounts?limit=2&after={page.text_at("next")}").body
      == `{"items":[` + accounts[2] + "]}"
  })
}

test "only an admin lists accounts, and the list says whose token works now" {
  with_server(() => {
    role = each(Role.all)
    holder = hire("holder", role)
    expect holder.get("/accounts").status() == if role == :admin { 200 } else { 403 }
    expect anonymous().get("/accounts").status() == 401

    expect admin().delete("/accounts/2/token").status() == 204
    expect holder.get("/accounts").status() == 401
    revoked = admin().get("/accounts")
    expect revoked.int_at("items.1.id") == 2 and revoked.json_at("items.1.has_token") == "false"

    _ = admin().post("/accounts/2/token", "")
    expect admin().get("/accounts").json_at("items.1.has_token") == "true"
  })
}

// Anything that was made from the token would change with it, even in a page's `next`.
test "the list of accounts is the same whatever their tokens are" {
  with_server(() => {
    for name in ["ann", "bob"] { _ = hire(name, :sales) }
    path = each("/accounts", "/accounts?limit=2")
    before = admin().get(path)
    token = admin().post("/accounts/2/token", "").text_at("token")
    after = admin().get(path)
    expect after.status() == 200 and after.body == before.body
    expect not after.contains(token) and not after.contains(admin_token)
  })
}

// ## Roles

fn set_up_team(name: Str) -> Customer {
  estimator = hire("{name} estimator", :estimator)
  seller = hire("{name} seller", :sales)
  electrician = hire("{name} electrician", :electrician)

  // Each role does its own job, which also shows the access test a request that works.
  expect put_plan(estimator, two_story_plan()).status() == 200
  expect put_option(estimator, "spare", [remove("up")]).status() == 200
  expect estimator.delete("/house-types/cottage/options/spare").status() == 200
  revision = put_option(estimator, "bare", [remove("kettle"), remove("fridge")]).int_at("revision")

  lot = name.lower_ascii()
  expect add_lot(lot, by: estimator).status() == 201
  expect change_design(lot, 1, revision, is_mirrored: true, by: estimator).status() == 200
  expect wire(lot, 2, ["kitchen", "hall"], electrician).status() == 200
  expect choose(lot, 2, ["bare"], seller).status() == 200
  expect sign_off(lot, 3, ["kettle", "fridge"], by: electrician).status() == 200
  expect change_design(lot, 3, revision, by: estimator).status() == 200

  writes = "POST PUT PATCH DELETE /*"
  Customer {
    people: [estimator, seller, electrician],
    staff: [admin()],
    staff_only: ["/accounts/*"],
    refused: [
      (estimator, "{writes} except /house-types/* /lots /lots/:lot/design"),
      (seller, "{writes} except /lots/:lot/options"),
      (electrician, "{writes} except /lots/:lot/cables /lots/:lot/finished-rework"),
    ],
  }
}

// This finds each route by itself, including any that are added later.
test "each role is refused the others' writes" {
  set_time_limit(5m)
  access_test.run(with_server, set_up_team, [:shared("/house-types/*"), :shared("/lots/*")])
}

test "nothing about a house can be read without signing in" {
  with_two_story_lots(() => {
    for path in ["", "/1", "/1/versions", "/1/schedule", "/1/preview", "/1/finished-rework"] {
      expect anonymous().get("/lots{path}").status() == 401
    }

    for path in ["", "/cottage"] { expect anonymous().get("/house-types{path}").status() == 401 }
  })
}
