import server/scenarios { Reply, anonymous, as_user }
import ./scenes { january_9, sign_up, with_file }

fn try_password(password: Str) -> Reply {
  anonymous().post("/login", "name=ada&password={password}", :form)
}

test "each login has its own token, and logging out ends just that one" with scenarios {
  with_file([], january_9, _ => {
    first = sign_up("ada").api
    second = as_user("ada").with_login(try_password("ada+password"))
    expect try_password("another+password").status() == 401

    expect first.post("/logout", "").status() == 204
    expect first.get("/clients").status() == 401 and second.get("/clients").status() == 200
  })
}
