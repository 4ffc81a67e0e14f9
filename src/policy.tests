import keys
import server/scenarios
import ./helpers { add_officer, admin, set_cap, with_server }

with scenarios
with Keys, keys.KeyChecks = helpers.fake_keys()

test "only the administrator sets the cap" {
  with_server(() => {
    olga = add_officer("olga")
    expect olga.put("/policy", `{"cap_percent":100,"window_years":1}`).status() == 403
    expect olga.get("/policy").body == `{"cap_percent":30,"window_years":5}`

    set_cap(25, 3)
    expect admin().put("/policy", `{"cap_percent":101,"window_years":3}`).status() == 400
    expect admin().put("/policy", `{"cap_percent":25,"window_years":0}`).status() == 400
    expect olga.get("/policy").body == `{"cap_percent":25,"window_years":3}`
  })
}
