// The rule on email addresses has to stop a way of signing up that isn't written yet. So this
// scene runs the real store and rules behind a route that's careless on purpose.
import server/backend
import server/http
import server/members
import server/saved_state
import server/scenarios { anonymous }
import server/verbs { Verbs }
import ./routes
import ./state { database }

fn main() {
  with saved_state.Store = database.open(state.store_options) {
    http.serve(
      "127.0.0.1",
      8090,
      routes.config(),
      routes.identify,
      backend.error_response,
      store: database.upkeep(),
      router => {
        router.with(members.slow, group => {
          group.write("POST /join", (_: http.Anyone<http.NoLimit>, request: http.Request) => {
            login = members.login_in(request, "name")
            members.sign_up(request, login, database, (_, _) => http.empty(200))
          })

          group.write("POST /sign-in", (_: http.Anyone<http.NoLimit>, request: http.Request) => {
            members.log_in_by_name(request, database)
          })
        })
      },
    )
  }
}

fn status_of(path: Str, name: Str) -> Int {
  anonymous().post(path, "name={name}&password=a-password", :form).status()
}

test "a new way of signing up can't take an address that wasn't confirmed" with scenarios {
  scenarios.run(main, () => {
    expect status_of("/join", "ann") == 200 and status_of("/sign-in", "ann") == 200
    expect status_of("/join", "bo@example.com") == 500
    expect status_of("/sign-in", "bo@example.com") == 401
  })
}
