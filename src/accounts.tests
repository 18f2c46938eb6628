import keys
import tasks
import server/scenarios { anonymous }
import ./helpers { admin, test_keys, with_server }

with scenarios, Keys, keys.KeyChecks = test_keys()

test "only staff add accounts and hand out tokens, and a new token ends the last one" {
  with_server(() => {
    ann = helpers.add_account("ann")
    expect ann.client.get("/me").int_at("id") == ann.id
    case = `{"title":"Lee v Acme"}`
    expect ann.client.post("/cases", case).status() == 201
    expect anonymous().post("/cases", case).status() == 401
    expect ann.client.post("/accounts", `{"name":"bo","role":"staff"}`).status() == 403
    expect ann.client.post("/accounts/{ann.id}/token", "").status() == 403
    expect admin().post("/accounts/{ann.id}/token", "").status() == 201
    expect ann.client.post("/cases", case).status() == 401
  })
}

fn works(token: Str) -> Bool {
  helpers.with_token("someone", token).get("/me").status() == 200
}

test "a token that's being replaced can't take its account back" {
  with_server(() => {
    sam = helpers.add_account("sam", "staff")
    callers = [admin().with_slow_body(200ms), sam.client.with_slow_body(1s)]
    replies = tasks.map_index(2, i => callers[i].post("/accounts/{sam.id}/token", `{}`))
    expect works(replies[0].text_at("token"))
  })
}

// Makes the calls one at a time, with `first` first. Returns each one's status, and whether the
// token that it was sent still works after both.
fn in_turn(first: Int, targets: [Int]) -> List<(Int, Bool)> {
  second = 1 - first
  var outcomes: List<(Int, Bool)> = [(201, true), (201, true)]
  if targets[first] == second {
    outcomes[second] = (401, false)
  } else if targets[second] == targets[first] {
    outcomes[first] = (201, false)
  }

  outcomes
}

test "two staff who replace tokens at once get what they would have by taking turns" {
  set_time_limit(2m)
  (targets, delays) = ([each(0, 1), each(0, 1)], [200ms, each(200ms, 1s)])
  with_server(() => {
    staff = ["sam", "kim"].map(name => helpers.add_account(name, "staff"))
    replies = simulate(only: [], () => tasks.map_index(2, i => {
      staff[i].client.with_slow_body(delays[i]).post("/accounts/{staff[targets[i]].id}/token", `{}`)
    }))

    outcomes = replies.map(
      reply => (Int(reply.status()), reply.status() == 201 and works(reply.text_at("token")))
    )
    expect outcomes == in_turn(0, targets) or outcomes == in_turn(1, targets)
  })
}
