// Starts the server on data that an earlier build saved, which no later build may misread.
import json
import server/scenarios { main_host, start }
import ../main { staff_account }
import ../piece { Position }
import ../views { AlternativeView, RoomView }
import ./dorm { Dorm, log_in }
import ./wire { batch, clashes_in, on, place, shown_at }

// A scene made these files at commit 4aca35a. In `set_up_divided_room`, Bo placed 3 at (1, 20) and
// 2 at (0, 10), which became an alternative. Ann then added a microwave at (2, 20) on 3, as
// piece 4.
const saved_files = embed "saved_by_4aca35a/data/"

// What that build then showed.
const shown_room: Str = embed "saved_by_4aca35a/room.json"
const shown_alternative: Str = embed "saved_by_4aca35a/alternative.json"

test "an earlier build's room knows what has moved, and its alternative carries nothing"
    with scenarios {
  scenarios.run(main.main, autostart: false, settings: staff_account, () => {
    main_host().edit_disk(disk => {
      for (name, contents) in saved_files { disk.files["data/{name}"] = copy contents }
    })

    start([])
    path = "/rooms/{json.decode<RoomView>(shown_room).id}"
    dorm = Dorm { staff: log_in("housing"), ann: log_in("ann"), bo: log_in("bo"), path }
    alternative = "{path}/alternatives/{json.decode<AlternativeView>(shown_alternative).id}"
    expect dorm.bo.get(path).body == shown_room
      and dorm.bo.get(alternative).body == shown_alternative
    expect clashes_in(dorm.send(dorm.bo, 1, [place(3, 1, 20)])) == ["moved_meanwhile 4 []"]

    adopted = dorm.bo.post("{alternative}/adopt", batch(1, [place(2, 0, 0)]))
    expect adopted.status() == 200
    expect shown_at(adopted, 3) == Position { x: 1, y: 20 } and shown_at(adopted, 4) == on(3, 2, 20)
  })
}
