// testing/season.tests says what happened in March.
import test_tabs
import server/scenarios { anonymous }
import ./main { play }
import ./problems { Topic }
import ./recommendations
import ./testing/office { Office }
import ./testing/season { Season }
import ./testing/steps {
  download_header, downloaded, give, guidance_for, move_farmer, open_for, ring,
}

test "the download has a row for each recommendation and village within the choice"
    with scenarios, test_tabs {
  play(() => {
    ann = Season().ann
    tab = ann.open_tab("/results?first=2027-03-01&last=2027-03-15")
    file = ann.get(tab.attribute("Download CSV", "href") else "")
    expect file.header("content-disposition").contains("results-2027-03-01-to-2027-03-15.csv")
    expect file.header("content-type") == "text/csv; charset=utf-8"
    expect file.header("cache-control").contains("no-store")

    // Without the mark at the start, Excel garbles letters outside ASCII.
    expect file.body
      == [
        "\u{feff}{download_header}",
        "Maize,Armyworm,Spray neem,Kitale,2,1,1,0,0,0,0,0,0,0,0,0,0",
        "Maize,Armyworm,Spray neem,Saboti,2,0,0,1,0,1,0,0,0,0,0,0,1",
        "Maize,Armyworm,Spray neem,,1,0,0,0,0,0,0,0,0,0,0,1,0",
        "Maize,Armyworm,Put ash in the whorl,Saboti,1,0,1,0,0,0,0,0,0,0,0,0,0",
        "",
      ].join("\r\n")

    tab.visit("/results?crop=beans&village=KITALE")
    expect tab.attribute("Download CSV", "href") == "/results.csv?crop=Beans&village=Kitale"
  })
}

test "every part of the choice narrows the download, and its days are in the name" with scenarios {
  play(() => {
    ann = Season().ann
    listed = [
      "", "crop=BEANS", "village=saboti", "no_village=true", "first=2027-03-24", "crop=Rice",
      "village=Endebess",
    ].map(
      query => downloaded(ann, query).map(row => "{row[2].words().list()[1]} {row[3]}").join(", ")
    )
    expect listed == [
      "soapy Kitale, neem Kitale, neem Saboti, neem , ash Saboti",
      "soapy Kitale",
      "neem Saboti, ash Saboti",
      "neem ",
      "",
      "",
      "",
    ]

    for (query, name) in [
      ("", "results-all-time.csv"),
      ("first=2027-03-24", "results-from-2027-03-24.csv"),
      ("last=2027-03-02", "results-up-to-2027-03-02.csv"),
    ] {
      expect ann.get("/results.csv?{query}").header("content-disposition").contains(name)
    }
  })
}

test "a visitor can't download, and nor can anyone for days that make no period" with scenarios {
  play(() => {
    ann = Office().ann
    expect anonymous().get("/results.csv").status() == 401
    for query in ["first=2027-03-16&last=2027-03-15", "last=2027-02-30"] {
      reply = ann.get("/results.csv?{query}")
      expect reply.status() == 400 and reply.contains("Choose days that exist")
    }
  })
}

test "typed text comes as one cell, and never as a formula" with scenarios {
  play(() => {
    Season { sam, ann, tess, .. } = take Season()
    move_farmer(sam, tess, `=1+1, "Mũrang'a"`)
    row = downloaded(ann, "first=2027-03-02&last=2027-03-02")[0]
    expect row.size == 17 and row[3] == `'=1+1, "Mũrang'a"`

    problem_id = sam.send(Server.problems.add(Topic { crop: "+A1", name: "@SUM(A1)" }))
    advice_id = sam.send(Server.recommendations.add(problem_id, guidance_for("-A1\nB", 1)))
    give(ann, open_for(ann, problem_id, "Zuri", "007"), advice_id)
    expect downloaded(ann, "")[0][..5] == ["'+A1", "'@SUM(A1)", "'-A1\nB", "'007", "1"]
  })
}

test "each reason is counted under its own heading" with scenarios {
  play(() => {
    Office { ann, book, case_id, .. } = take Office()
    in_order: [Barrier] = [
      :cost, :not_available, :labor, :weather, :not_understood, :not_convinced, :other,
    ]
    for position, barrier in in_order {
      for _ in 0..=position {
        give(ann, case_id, book.neem)
        ring(ann, case_id, :ended(:not_tried(barrier)))
      }
    }

    expect downloaded(ann, "")[0][4..].join(",") == "28,0,0,28,1,2,3,4,5,6,7,0,0"
  })
}
