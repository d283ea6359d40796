import keys
import server/scenarios { anonymous }
import ./requests { add_assessor, add_manager, manager }
import ./scenes { with_server }

with scenarios
with Keys, keys.KeyChecks = scenes.test_keys()

test "only managers hand out tokens, and a new token ends the last one" {
  with_server(() => {
    ann = add_assessor("ann")
    expect anonymous().post("/accounts/2/token", "").status() == 401
    expect ann.post("/accounts/2/token", "").status() == 403
    expect manager().post("/accounts/2/token", "").status() == 201
    expect ann.post("/accounts/2/token", "").status() == 401
  })
}

test "someone who has left can't sign in, and their account stays for the record" {
  with_server(() => {
    ann = add_assessor("ann")
    expect ann.get("/applications").status() == 200
    expect manager().delete("/accounts/2/token").status() == 204
    expect ann.get("/applications").status() == 401
    expect manager().get("/accounts").text_at("items.1.name") == "ann"
  })
}

test "a token stops working exactly when a manager is told that it's revoked or replaced" {
  with_server(() => {
    holders = [manager(), add_manager("max"), add_assessor("ann")]
    (index, caller) = (each(0..3), holders[each(0..2)])
    path = "/accounts/{index + 1}/token"
    reply = if each(true, false) { caller.delete(path) } else { caller.post(path, "") }

    for other, holder in holders {
      is_ended = other == index and reply.status() < 300
      expect holder.get("/features").status() == if is_ended { 401 } else { 200 }
    }
  })
}

test "revoking the admin's token isn't reported as done, since it's a setting" {
  with_server(() => {
    expect manager().delete("/accounts/1/token").status() == 409
    expect manager().post("/accounts/1/token", "").text_at("code") == "token_is_a_setting"
  })
}

test "an account's name can't be empty or blank, and may have spaces" {
  with_server(() => {
    for name in ["", "   ", "\t\n", "\u{a0}", "\u{200b}", " Ann Lee "] {
      body = json.object().put("name", name).put("role", "assessor").finish()
      expect manager().post("/accounts", body).status()
        == if name.contains("Ann") { 201 } else { 400 }
    }

    expect manager().get("/accounts").text_at("items.1.name") == " Ann Lee "
  })
}
