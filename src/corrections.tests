// What's kept when a farmer's details are corrected, and who may read it.
import calls { Edit }
import tasks
import test_tabs { css }
import extra/data_table { Query }
import server/scenarios { TestClient, becomes_true, kill, start, wait }
import ./callbacks
import ./farmers { Details }
import ./main { play }
import ./testing/office { Office }
import ./testing/steps { add_farmer, file_for }

const as_grace = Details { name: "Grace", village: "Kitale", phone: "0712 345 678" }
const as_rose = Details { name: "Rose", village: "Kitale", phone: "0799 000 000" }

const bos_lines: List<Text> = [
  "Name changed from “Grace” to “Rose”",
  "Number changed from 0712 345 678 to 0799 000 000",
  "Mar 1, 2027 · bo",
]

// Bo takes Grace's callback, saves her as Rose on another number, and puts it back.
fn office_after_bo() -> Office {
  office = Office()
  Office { ann, bo, grace, case_id, .. } = office
  ann.send(Server.callbacks.put_back(case_id))
  bo.send(Server.callbacks.pick_up(case_id))
  _ = bo.send(Server.farmers.correct(grace, Edit.of(as_grace, as_rose)))
  bo.send(Server.callbacks.put_back(case_id))
  office
}

fn lines_for(reader: TestClient, farmer_id: Str) -> List<Text> {
  tab = reader.open_tab("/farmers/{farmer_id}")
  lines = tab.texts(css(".corrections li > *"))
  tab.close()
  lines
}

test "a correction is listed, with its numbers only for those who may see the farmer's"
    with scenarios, test_tabs {
  play(() => {
    Office { sam, ann, grace, case_id, .. } = take office_after_bo()
    expect lines_for(sam, grace) == bos_lines

    tab = ann.open_tab("/cases/{case_id}")
    tab.click("Rose")
    expect tab.texts(css(".corrections li > *"))
      == ["Name changed from “Grace” to “Rose”", "Number changed", "Mar 1, 2027 · bo"]
    received = tab.received_text()
    expect received.contains("Grace")
    expect not received.contains("345 678") and not received.contains("000 000")

    ann.send(Server.callbacks.pick_up(case_id))
    expect becomes_true(5s, () => tab.texts(css(".corrections li > *")) == bos_lines)
    expect ann.send(Server.farmers.list(Query { search: "0712 345 678" })).rows.is_empty()
  })
}

test "corrections are listed newest first, and a save that changes nothing adds none"
    with scenarios, test_tabs {
  play(() => {
    Office { sam, grace, case_id, .. } = take office_after_bo()
    wait(24h)
    _ = sam.send(Server.farmers.correct(grace, Edit.of(as_rose, as_rose)))
    expect lines_for(sam, grace) == bos_lines

    _ = sam.send(Server.farmers.correct(grace, Edit.of(as_rose, as_grace)))
    sams_lines: List<Text> = [
      "Name changed from “Rose” to “Grace”",
      "Number changed from 0799 000 000 to 0712 345 678",
      "Mar 2, 2027 · sam",
    ]

    expect lines_for(sam, grace) == sams_lines + bos_lines
    kill()
    start([])
    expect lines_for(sam, grace) == sams_lines + bos_lines
    expect file_for(sam, case_id).history.size == 1
  })
}

test "a correction lists just the details that changed, on that farmer's page alone"
    with scenarios, test_tabs {
  play(() => {
    Office { ann, grace, .. } = take Office()
    juma = add_farmer(ann, "Juma")
    tab = ann.open_tab("/farmers/{grace}")
    for village in ["", "Saboti"] {
      tab.click("Edit details")
      tab.type("Their village", village)
      tab.click("Save")
    }

    expect tab.texts(css(".corrections p"))
      == ["Village changed from nothing to “Saboti”", "Village changed from “Kitale” to nothing"]
    tab.visit("/farmers/{juma}")
    expect not tab.is_visible("Corrections to their details")

    // The check for duplicates has forgotten her old details.
    _ = ann.send(
      Server.farmers.correct(grace, Edit.of(Details { ..as_grace, village: "Saboti" }, as_rose))
    )
    _ = add_farmer(ann, "Grace")
  })
}

test "of two who correct a farmer at once, only the one who is saved is listed" with scenarios {
  play(() => {
    Office { sam, ann, grace, .. } = take Office()
    editors = [("sam", sam), ("ann", ann)]
    simulate(only: [], () => {
      statuses = tasks.map_index(2, i => {
        change = Edit.of(as_grace, Details { ..as_grace, village: editors[i].0 })
        editors[i].1.post_call(Server.farmers.correct(grace, change)).status()
      })

      winner = editors[statuses.find(200) else panic("one is saved")].0
      profile = editors[0].1.send(Server.farmers.profile(grace))
      expect statuses.count(it => it == 200) == 1 and profile.village == winner
      [line] = profile.corrections else panic("there's one correction")
      expect line.adviser == winner and line.village is some(("Kitale", now)) and now == winner
    })
  })
}
