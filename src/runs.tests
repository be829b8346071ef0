import server/scenarios
import ./fixture { monday, toms_stand }
import ./main { play }
import ./days

with scenarios

test "a run is written up once, by the contractor, and has to match the farmer's count" {
  play(() => {
    shed = monday()
    expect shed.jo.send(Server.runs.write_up(shed.day, 3, [1, 2, 3], 7)) fails e
      and e.message == "The stands add up to 6, but the farmer counted 7."
    expect shed.jo.send(Server.runs.write_up(shed.day, 3, [1, 2], 3)) fails e
      and e.message == "This day has 3 stands, and each needs a count."
    expect shed.jo.send(Server.runs.write_up(shed.day, 1, [52, 40, 31], 123)) fails e
      and e.message == "Run 1 has already been written up."
    expect shed.mere.send(Server.runs.write_up(shed.day, 3, [9, 0, 0], 9)) fails e
      and e.kind is :forbidden
  })
}

test "a day that has counts can't be removed" {
  play(() => {
    shed = monday()
    expect shed.jo.send(Server.days.remove(shed.day)) fails e and e.message.contains("has counts")
  })
}
