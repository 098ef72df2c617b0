import server/scenarios { anonymous }
import ./scenes { with_server }

with scenarios

test "a browser is sent to log in, and sees the fleet only until it logs out" {
  with_server(() => {
    var browser = anonymous().with_cookies()
    expect browser.get("/devices").contains("<h1>Log in</h1>")
    refusal = browser.post("/login", "name=admin&password=wrong-password")
    expect refusal.status() == 401 and refusal.contains("That name or password is wrong.")
    expect browser.post("/login", "name=admin&password=admin-password").status() == 200
    expect browser.get("/devices").contains("No devices.")

    _ = browser.post("/logout", "")
    _ = browser.get("/devices")
    expect browser.path == "/login"
  })
}

test "a new password needs the current one, and ends other sessions" {
  with_server(() => {
    (admin, elsewhere) = (scenes.log_in("admin"), scenes.log_in("admin"))
    expect admin.post("/account/password", "current=wrong-password&password=better-password", :form)
        .status()
      == 403
    expect admin.post("/account/password", "current=admin-password&password=better-password", :form)
        .status()
      == 303
    expect elsewhere.get("/").header("location") == "/login"
    expect anonymous().post("/login", "name=admin&password=admin-password", :form).status() == 401
    expect anonymous().post("/login", "name=admin&password=better-password", :form).status() == 303
  })
}
