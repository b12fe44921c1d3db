// A proposal's files as they stood on a day.
import server/scenarios { day, wait }
import /src/main { with_server }
import ./helpers/towns { set_up_town }

test "each day's file set is what was on display when that day ended" with scenarios {
  with_server(() => {
    town = set_up_town()
    _ = (town.add_exhibit("plan", "plan 1"), town.add_exhibit("study", "study 1"))
    wait(day)
    _ = (town.replace(1, "plan 2"), town.replace(1, "plan 3"))
    wait(day)
    _ = town.withdraw(2, 1, "dropped")
    _ = town.report_outage(`"from":"2027-03-02T12:00:00Z","until":"2027-03-02T13:00:00Z"`)

    expect town.files_on("2027-02-28") == []
    expect town.files_on("2027-03-01") == ["plan 1", "study 1"]
    expect town.files_on("2027-03-02") == ["plan 3", "study 1"]
    expect town.files_on("2027-03-03") == ["plan 3"]
    expect town.read("/files/2027-03-01").json_at("files.0.had_outage") == "false"
    expect town.read("/files/2027-03-02").json_at("files.0.had_outage") == "true"
  })
}

test "today's file set isn't marked by an outage that hasn't begun" with scenarios {
  with_server(() => {
    town = set_up_town()
    _ = town.add_exhibit("plan", "a")
    _ = town.report_outage(`"from":"2027-03-01T10:00:00Z","until":"2027-03-01T11:00:00Z"`)
    expect town.read("/files/2027-03-01").json_at("files.0.had_outage") == "false"
    wait(1h)
    expect town.read("/files/2027-03-01").json_at("files.0.had_outage") == "true"
  })
}

test "there's no file set for a day that hasn't come, or doesn't exist" with scenarios {
  with_server(() => {
    town = set_up_town()
    expect town.read("/files/2027-03-02").text_at("error") == "future"
    expect town.read("/files/9999-12-31").text_at("error") == "future"
    expect town.read("/files/2027-02-30").status() == 404
    expect town.files_on("0000-01-01") == []
  })
}

test "files of the same name are saved under different ones" with scenarios {
  with_server(() => {
    town = set_up_town()
    _ = (town.add_exhibit("plan", "north side"), town.add_exhibit("plan", "south side"))
    for exhibit in 1..=2 {
      saved_as = town.read("/exhibits/{exhibit}/versions/1/file").header("content-disposition")
      expect saved_as.contains("exhibit-{exhibit}-v1-plan.pdf")
    }
  })
}
