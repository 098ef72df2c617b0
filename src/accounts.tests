import server/scenarios { anonymous }
import ./scenes { with_server }

with scenarios

test "a browser is sent to log in, and sees the fleet only until it logs out" {
  with_server(() => {
    var browser = anonymous().with_cookies()
    expect browser.get("/devices").contains("<h1>Log in</h1>")
    expect browser.post("/login", "name=admin&password=wrong-password").status() == 401
    expect browser.post("/login", "name=admin&password=admin-password").status() == 200
    expect browser.get("/devices").contains("No devices.")

    _ = browser.post("/logout", "")
    _ = browser.get("/devices")
    expect browser.path == "/login"
  })
}
