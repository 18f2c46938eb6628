// Tests of the server as a whole. Each module's own tests are beside it.
import server/access_test { Customer }
import server/scenarios
import ./helpers { add_account, open_case, test_keys, with_server }

with scenarios, Keys, KeyChecks = test_keys()

fn set_up_customer(name: Str) -> Customer {
  lawyer = add_account(name)
  _ = open_case(lawyer, "{name} v Acme")
  Customer { people: [lawyer.client] }
}

// This finds each route by itself, and fails if someone can see or change a case that isn't theirs.
// If it can't make a request work, send that route one in the set-up.
test "each route keeps cases apart" {
  set_time_limit(5m)
  access_test.run(with_server, set_up_customer, [
    :untested("/accounts/*"),  // Only staff can call these, as accounts.tests shows.
  ])
}
