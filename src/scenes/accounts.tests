// Adding and disabling people, and their passwords.
import tasks
import server/scenarios { anonymous }
import ../main { with_server }
import ./requests { add_member, log_in }

test "only engineers add and disable people" with scenarios {
  with_server(() => {
    eve = log_in("eve")
    (ann_id, ed_id) = (add_member(eve, "ann"), add_member(eve, "ed", "engineer"))
    (ann, ed) = (log_in("ann"), log_in("ed"))
    expect ann.post("/members", `{"name":"x","password":"x password","role":"lead"}`).status()
      == 403
    expect ann.delete("/members/{ed_id}").status() == 403
    expect ann.post("/standards", `{"config":{}}`).status() == 403
    expect ed.get("/members").int_at("members.size") == 3

    expect ed.delete("/members/{ed_id}").status() == 409
    expect ed.delete("/members/{ann_id}").status() == 204
    expect eve.delete("/members/{ed_id}").status() == 204
    expect each(ann, ed).get("/standards/1").status() == 401
  })
}

test "of two engineers who disable each other at once, one is left" with scenarios {
  with_server(() => {
    eve = log_in("eve")
    others = [add_member(eve, "ed", "engineer"), eve.get("/members").text_at("members.0.id")]
    engineers = [eve, log_in("ed")]
    statuses = simulate(only: [], () => {
      tasks.map_index(2, i => engineers[i].delete("/members/{others[i]}").status())
    })

    expect statuses.sorted() == [204, 401]
    expect engineers.count(engineer => engineer.get("/members").status() == 200) == 1
  })
}

test "a lead replaces the password that an engineer gave them" with scenarios {
  with_server(() => {
    _ = add_member(log_in("eve"), "ann")
    change = `{"password":"ann password","new_password":"known only to me"}`
    expect log_in("ann").post("/password", change).status() == 200
    expect anonymous().post("/login", "name=ann&password=ann+password", :form).status() == 401
    expect anonymous().post("/login", "name=ann&password=known+only+to+me", :form).status() == 200
  })
}
