// Tokens, and looking up the staff.
import json
import sql
import server/scenarios { anonymous }
import server/test_db
import ../access { Role }
import ../main { after_upgrade, with_server }
import ./support/replies { whole }
import ./support/requests {
  add_account, admin, loads, loose, on_the_day, reference_at, reject, replace_reference, with_token,
}
import ./support/setups { between_passes, with_order }
import ./support/stored { verdict_on }

with main

// ## Tokens

test "only an admin hands out tokens, and a new token ends the last one" {
  with_server(() => {
    (ann, otto) = (add_account("ann", :aerodynamicist), add_account("otto", :operator))
    expect anonymous().post("/accounts/2/token", "").status() == 401
    expect ann.post("/accounts/2/token", "").status() == 403
    expect otto.post("/accounts/2/token", "").status() == 403
    expect otto.post("/accounts", `{"name":"eve","role":"admin"}`).status() == 403
    expect admin().post("/accounts/2/token", "").status() == 201
    expect ann.post("/accounts/2/token", "").status() == 401
  })
}

test "the first admin's token is a setting, so a request to replace it is refused" {
  with_server(() => {
    refusal = admin().post("/accounts/1/token", "")
    expect refusal.status() == 409 and refusal.text_at("code") == "token_is_setting"
  })
}

test "an account that doesn't exist gets no token" {
  with_server(() => {
    expect admin().post("/accounts/99/token", "").status() == 404
  })
}

test "whoever's token is replaced, only one token signs in to their account" {
  with_server(() => {
    holders = [admin()].list() + Role.all.map(role => add_account("new {role.name}", role))
    for at, holder in holders {
      reply = admin().post("/accounts/{at + 1}/token", "")
      if reply.status() == 201 {
        expect holder.get("/standards").status() == 401
        expect with_token("heir", reply.text_at("token")).get("/standards").status() == 200
      } else {
        expect at == 0 and holder.get("/standards").status() == 200
      }
    }
  })
}

test "an upgrade ends a token that was stored for the first admin, and no other" {
  saved: Sql = """
    update account set token_hash = 'first';
    insert into account (name, role, token_hash) values ('Ada', 'admin', 'second')
    """

  after_upgrade(:before_rules_on_points, saved, () => {
    expect test_db.rows("select id from account where token_hash is not null") == [["2"]]
    expect verdict_on("update account set token_hash = 'again' where id = 1")
      == "admin_token_is_setting"
  })
}

// ## Looking up the staff

test "anyone who's signed in can look up the staff, and nobody can look up an aerodynamicist" {
  with_order((otto, ann, _) => {
    for caller in [ann, otto, admin()] {
      expect whole(caller.get("/accounts/2")) == `200 {"id":2,"name":"otto","role":"operator"}`
      expect whole(caller.get("/accounts/1")) == `200 {"id":1,"name":"admin","role":"admin"}`
      for id in ["3", "99", "0", "-1", "9223372036854775807"] {
        expect whole(caller.get("/accounts/{id}")) == whole(ann.get("/accounts/99"))
      }

      for id in ["99", "otto", "9223372036854775808"] {
        expect caller.get("/accounts/{id}").status() == 404
      }
    }

    expect anonymous().get("/accounts/2").status() == 401
  })
}

test "whoever can upload, reject or withdraw a reference can be named by an aerodynamicist" {
  between_passes((_, ann, _) => {
    role = each(Role.all)
    actor = add_account("somebody", role)
    _ = reference_at(actor, "11:00")
    _ = reject(actor, 1)
    _ = replace_reference(actor, 2, on_the_day("10:00"), loads(), loose)

    // A new token changes nothing about who they are.
    _ = admin().post("/accounts/4/token", "")
    var names = List<Text>()
    for item in json.parse(ann.get("/references").body).at("items").items() {
      for field in ["uploaded_by", "rejected_by", "withdrawn_by"] {
        id = item.at(field).opt_int() else continue
        names.push(ann.get("/accounts/{id}").text_at("name"))
      }
    }

    expect names.join(" ")
      == if role == :aerodynamicist {
        "otto otto"
      } else {
        "somebody somebody somebody otto somebody otto somebody"
      }
  })
}
