import test_tabs { css }
import server/scenarios { TestClient, wait }
import ./callbacks
import ./main { play }
import ./testing/accounts { invited, signed_in }
import ./testing/office { Office }
import ./testing/steps { add_farmer, give_up }

test "a caller is found by name, village or whole number, and otherwise added"
    with scenarios, test_tabs {
  play(() => {
    ann = invited("ann").0
    _ = (add_farmer(ann, "juma", "0733 000 111"), add_farmer(ann, "Rose"))
    (tab, search) = (ann.open_tab("/farmers"), "Name, village or whole phone number")
    expect tab.texts(css(".row-link")) == ["juma", "Rose"]
    for typed in ["ros KITALE", "+254712345678"] {
      tab.type(search, typed)
      wait(1s)
      expect tab.texts(css(".row-link")) == ["Rose"]
    }

    for typed in ["345678", "0700 111 222"] {
      tab.type(search, typed)
      wait(1s)
      expect tab.count(css(".row-link")) == 0
    }

    tab.click("New farmer")
    expect tab.value("Their phone") == "0700 111 222"
    tab.type("Their name", "Grace")
    tab.click("Add the farmer")
    expect tab.texts(css("h1")) == ["Grace"]
  })
}

test "a number that's pasted from a phone finds its farmer" with scenarios, test_tabs {
  play(() => {
    ann = invited("ann").0
    _ = add_farmer(ann, "Rose")
    tab = ann.open_tab("/farmers")
    tab.type("Name, village or whole phone number", "\u{202a}+254\u{a0}712\u{a0}345678\u{202c}")
    wait(1s)
    expect tab.texts(css(".row-link")) == ["Rose"]

    // It may be someone else in her household.
    tab.click("New farmer")
    expect (tab.value("Their name"), tab.value("Their phone")) == ("", "+254 712 345678")
  })
}

// Each of these reads as nothing, a space or a dash.
table Filler      | text: Str {
  space           | " "
  tab             | "\t"
  no_break_space  | "\u{a0}"
  narrow_space    | "\u{202f}"
  dash            | "-"
  no_break_hyphen | "\u{2011}"
  en_dash         | "\u{2013}"
  direction_mark  | "\u{200e}"
  isolate         | "\u{2066}"
  zero_width      | "\u{200b}"
}

test "a whole number finds its farmer whatever is between its digits, and part of one doesn't" (
  around: Filler,
) with scenarios {
  play(() => {
    ann = invited("ann").0
    _ = (add_farmer(ann, "Juma", "0733 000 111"), add_farmer(ann, "Rose"))
    for between in Filler.all {
      found = ["+254 712 345 678", "0712 345 678", "345 678"].map(number => {
        search = "{around.text}{number.replace(" ", between.text)}{around.text}"
        ann.send(Server.farmers.list(Query { search })).rows.map(row => row.name).join(", ")
      })

      expect (between, found) == (between, ["Rose", "Rose", ""])
    }
  })
}

test "a household can share a phone, but nobody is added twice" with scenarios {
  play(() => {
    ann = invited("ann").0
    _ = (add_farmer(ann, "Grace"), add_farmer(ann, "Juma"))
    expect add_farmer(ann, "grace", "+254712345678") fails e
      and e.message.contains("already in the book")
  })
}

test "a senior can correct a number that an adviser with no callback can't see"
    with scenarios, test_tabs {
  play(() => {
    ann = invited("ann").0
    grace = add_farmer(ann, "Grace")
    expect ann.send(Server.farmers.profile(grace)).phone is none
    details = Details { name: "Grace", village: "Kitale", phone: "0712 345 678" }
    expect ann.send(Server.farmers.correct(grace, Edit.of(details, details))) fails e
      and e.kind is :forbidden

    tab = signed_in("admin").open_tab("/farmers/{grace}")
    tab.click("Edit details")
    tab.type("Their phone", "0799 999 999")
    tab.click("Save")
    expect tab.is_visible("0799 999 999")
  })
}

test "each farmer's cases are counted, whether open or closed" with scenarios, test_tabs {
  play(() => {
    Office { ann, book, grace, case_id, .. } = take Office()
    give_up(ann, case_id, :unreachable)
    _ = (ann.send(Server.callbacks.open(grace, book.worm, "")), add_farmer(ann, "Abdi"))
    expect ann.open_tab("/farmers?sort=-case_count").texts(css("tbody td"))
      == ["Grace", "Kitale", "2", "Abdi", "Kitale", "0"]
  })
}

// ## Which numbers are the same

fn names_found(adviser: TestClient, search: Str) -> Text {
  adviser.send(Server.farmers.list(Query { search })).rows.map(row => row.name).join(", ")
}

test "a number is found with its country's code, but not by another that ends like it"
    with scenarios {
  play(() => {
    ann = Office().ann
    for search in [
      "+254 712 345 678",
      "254712345678",
      "00254 712 345 678",
      "+254 (0) 712 345 678",
    ] {
      expect names_found(ann, search) == "Grace"
    }

    for search in ["0112 345 678", "2345678"] { expect names_found(ann, search) == "" }
  })
}

test "a namesake is refused on the same number, and accepted on another" with scenarios {
  play(() => {
    ann = Office().ann
    _ = (add_farmer(ann, "Mere", "555 1234"), add_farmer(ann, "Otieno", "+254 733 000 111"))
    _ = add_farmer(ann, "Grace", "0112 345 678")
    expect add_farmer(ann, "Mere", "+679 555 1234") fails e
      and e.message.contains("already in the book")
    _ = add_farmer(ann, "Otieno", "+256 733 000 111")
  })
}

// A number with no code matches both Otienos, though theirs don't match each other.
test "a correction is refused just when it would make a farmer match another" with scenarios {
  play(() => {
    sam = Office().sam
    kenyan = Details { name: "Otieno", village: "Kitale", phone: "+254 733 000 111" }
    id = add_farmer(sam, "Otieno", kenyan.phone)
    _ = add_farmer(sam, "Otieno", "+256 733 000 111")
    (phone, status) = each(
      ("0733 000 111", 400),
      ("00256 733 000 111", 400),
      ("254733000111", 200),
      ("+255 733 000 111", 200),
    )

    correcting = Server.farmers.correct(id, Edit.of(kenyan, Details { ..kenyan, phone }))
    expect sam.post_call(correcting).status() == status
  })
}

test "twins that an earlier release let in can still be corrected" {
  var db = State {}
  mere = Details { name: "Mere", village: "Nadi", phone: "555 1234" }
  for (id, details) in [("one", mere), ("twin", Details { ..mere, phone: "+679 555 1234" })] {
    db.farmers.insert(id, details.to_contact(id).farmer)
    db.phones.insert(id, details.to_contact(id).phone)
  }

  corrected = each(
    Details { ..mere, village: "Suva" },
    Details { ..mere, name: "MERE", phone: "(679) 555-1234" },
  )

  check_is_unlisted(db, corrected, was: mere)
  expect check_is_unlisted(db, corrected) fails e and e.message.contains("already in the book")
}
