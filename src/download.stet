// Results as a spreadsheet. It's made from the same rows as a recommendation's table of villages.
import csv
import error
import server/backend
import server/http { Request, SignedIn }
import server/sheets
import server/verbs { Verbs }
import ../share/barriers { Barrier }
import ../share/periods { Period }
import ./choices { Choice }
import ./results { Breakdown }
import ./scores { Score }
import ./state { database }

pub fn add_routes(edit router: backend.Router) {
  router.read("GET /results.csv", (_: SignedIn<Text>, request: Request, choice: Choice) => {
    period = choice.period() catch _ {
      fail error.bad_request("Choose days that exist, with the last no earlier than the first.")
    }

    breakdowns = database.read(request, db => {
      results.breakdowns(db, choice) catch _ { panic("only the days can be refused") }
    })

    sheets.download(file_name(period), sheet_of(breakdowns))
  })
}

fn file_name(period: Period) -> Text {
  match (period.first, period.last) {
    (some(first), some(last)) => "results-{first}-to-{last}.csv"
    (some(first), none) => "results-from-{first}.csv"
    (none, some(last)) => "results-up-to-{last}.csv"
    (none, none) => "results-all-time.csv"
  }
}

// The first four columns are typed text, which this writer keeps a spreadsheet from running.
fn sheet_of(breakdowns: [Breakdown]) -> csv.Writer {
  var sheet = csv.Writer.for_people(',', [:words, :words, :words, :words])
  for heading in ["Crop", "Problem", "Recommendation", "Village"] { sheet.write_cell(heading) }
  for heading in ["Given", "Helped", "Didn't help", "Couldn't try"] { sheet.write_cell(heading) }
  for barrier in Barrier.all { sheet.write_cell(barrier.label()) }
  for heading in ["Following", "Lost"] { sheet.write_cell(heading) }
  sheet.end_row()

  for breakdown in breakdowns {
    advice = breakdown.row
    for village in breakdown.villages {
      names: List<Text> = [advice.crop, advice.problem, advice.title, village.name]
      sheet.write_row(names + figures_of(village.score).map(figure => "{figure}"))
    }
  }

  sheet
}

fn figures_of(score: Score) -> List<Int> {
  outcomes: List<Int> = [score.given, score.tally.helped, score.tally.failed, score.tally.untried]
  reasons = Barrier.all.map(
    barrier => score.barriers.filter(it => it.barrier == barrier).sum(it => it.count)
  )
  outcomes + reasons + [score.pending, score.lost]
}
