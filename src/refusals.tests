import server/scenarios { power_loss, start }
import ./scenes { boot, log_in, new_device, refused_entries, report, with_server }

with scenarios

test "a device's page shows what was refused, even if nothing was accepted" {
  with_server(() => {
    admin = log_in("admin")
    device = new_device(admin, "SN-1")
    _ = boot(device, [("radio", "2.10"), ("main-image", "7")])
    expect refused_entries(admin.get("/devices/SN-1")).is_empty()

    if each(true, false) {
      expect boot(device, [("radio", "2.9"), ("main-image", "1.0-rc1")]).status() == 201
    } else {
      expect report(device, "main-image", "1.0-rc1").status() == 400
    }

    power_loss()
    start([])
    expect report(device, "main-image", "7").status() == 201
    expect refused_entries(admin.get("/devices/SN-1")) == ["main-image = 1.0-rc1 bad_version"]
  })
}
