// Correcting a meet, on the real server.
import json
import keys { FakeKeys }
import server/scenarios { anonymous }
import ./scenes { with_server }
import ./sprint { Sprint }

with scenarios
with Keys, KeyChecks = FakeKeys.with_keys([("DATABASE_URL", "".bytes)])

fn meet_body(name: Str, day: Str) -> Text {
  json.object().put("name", name).put("day", day).finish()
}

test "a postponed meet shows its new name and day everywhere" {
  with_server(() => {
    sprint = Sprint.finished()
    (secretary, event) = (sprint.secretary, sprint.event)
    other = secretary.post("/meets", meet_body("Club Night", "2027-02-01")).body
    heats = secretary.get("{event}/heats").body

    reply = secretary.put("/meets/1", meet_body("County Championships", "2027-03-13"))
    expect reply.status() == 200
    expect reply.body == `{"id":1,"name":"County Championships","day":"2027-03-13"}`
    expect sprint.ann.get("/meets").json_at("items") == "[{reply.body},{other}]"
    pages: List<Text> = ["/", "/meets/1/sheets", "{event}/sheet", "{event}/results"]
    for path in pages {
      page = anonymous().get(path)
      expect page.contains("County Championships") and page.contains("2027-03-13")
      expect not page.contains("County Open") and not page.contains("2027-03-06")
    }

    expect secretary.get("{event}/heats").body == heats and sprint.revision() == 1
  })
}

test "only the secretary corrects a meet, and it's checked as a new one is" {
  with_server(() => {
    sprint = Sprint()
    secretary = sprint.secretary
    before = secretary.get("/meets").body
    body = meet_body("County Championships", "2027-03-13")
    expect sprint.ann.put("/meets/1", body).status() == 403
    expect anonymous().put("/meets/1", body).status() == 401
    expect secretary.put("/meets/2", body).status() == 404
    for bad in [
      meet_body("", "2027-03-13"),
      meet_body("County Championships", "2027-02-30"),
      `{"name":"County Championships"}`,
      `{"day":"2027-03-13"}`,
    ] {
      expect secretary.put("/meets/1", bad).status() == 400
    }

    expect secretary.get("/meets").body == before
  })
}
