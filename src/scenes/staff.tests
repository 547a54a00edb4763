// Adding and removing staff, and their passwords.
import server/scenarios
import ../main { with_server }
import ./requests { log_in, new_staff, postmaster, supervisor, try_login }

test "only the admin adds and removes staff" with scenarios {
  with_server(() => {
    (rampur, suresh) = (postmaster("rampur"), supervisor("suresh@example.com"))
    for client in [rampur, suresh] {
      expect client.post("/staff", new_staff("friend", "supervisor")).status() == 403
      expect client.delete("/staff/rampur").status() == 403
    }

    admin = log_in("head")
    expect admin.post("/staff", new_staff("rampur", "supervisor")).status() == 409
    expect admin.post("/staff", new_staff("asha", "postmaster")).status() == 400
    expect admin.post("/staff", new_staff("asha", "supervisor", "rampur")).status() == 400
    expect admin.delete("/staff/head").status() == 403
    expect admin.delete("/staff/suresh@example.com").status() == 204
    expect suresh.post("/logout", "").status() == 401
  })
}

test "staff can replace the password that the admin gave them" with scenarios {
  with_server(() => {
    passwords = `{"old_password":"rampur password","new_password":"only I know this"}`
    expect postmaster("rampur").post("/password", passwords).status() == 200
    expect try_login("rampur", "rampur password").status() == 401
    expect try_login("rampur", "only I know this").status() == 200
  })
}
