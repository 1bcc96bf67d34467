// Each recommendation's successes, beside the reasons that farmers couldn't follow it.
import icons { Icon }
import locale
import extra/data_table
import ../../share/topics
import ../../src/choices { Choice }
import ../../src/model/attempts { Outcome }
import ../../src/results { ResultRow, VillageRow }
import ./choice_form { ChoiceForm, link_with }
import ./layout { Shell }
import ./score_views { ScoreCards, ScoreCell, score_columns, score_text }
import ./searched_table { SearchedTable }
import ./words

// The days are text, so that one that doesn't exist is refused, and not taken for none.
view ResultsScreen(
  edit first: Text = "",
  edit last: Text = "",
  edit crop: Text = "",
  edit village: Text = "",
  edit no_village: Bool = false,
) at "/results" in Shell {
  live overview = await Server.results.overview(Choice {
    first: @first,
    last: @last,
    crop: @crop,
    village: @village,
    no_village: @no_village,
  })

  live offered = await Server.choices.offered(Choice {
    first: @first,
    last: @last,
    crop: @crop,
    village: @village,
    no_village: @no_village,
  })

  live columns = [
    data_table.column("title", "Recommendation", cell_class: "wrap"),
    data_table.column("crop", "Crop", cell_class: "short-wrap"),
  ] + score_columns()

  <title>"Results"</title>
  <header>
    <hgroup>
      <h1>"Did the advice work?"</h1>
      <p>"Advice is judged only by the farmers who tried it."</p>
    </hgroup>
    <a class="button" href={link_with(@offered.chosen, "/results.csv")} download>
      <Icon name={icons.download}/>"Download CSV"
    </a>
  </header>
  <ChoiceForm
    offered={@offered}
    has_crop={true}
    on.choose={
      (@first, @last, @crop) = (value.first, value.last, value.crop)
      (@village, @no_village) = (value.village, value.no_village)
    }
  />
  <ScoreCards score={@overview.total}/>
  <SearchedTable
    rows={@overview.rows}
    id_of={row => row.id}
    texts_of={row => [row.title, row.problem, row.crop, score_text(row.score)]}
    columns={@columns}
    label="Results by recommendation"
    class="in-pane scores"
    empty={
      if @crop == "" {
        "The advice book is still empty."
      } else {
        "The book has no advice for that crop."
      }
    }
  >
    view cell(row, field) {
      <ResultCell row={row} field={field} choice={@offered.chosen}/>
    }
  </SearchedTable>
}

view ResultCell(row: ResultRow, field: Text, choice: Choice) {
  match field {
    "title" => {
      <a class="row-link" href={link_with(Choice { ..choice, crop: "" }, "/results/{row.id}")}>
        {row.title}
      </a>
      <small class="under">
        {row.problem} if row.is_retired { " (retired advice)" }
      </small>
    }
    "crop" => "{row.crop}"
    else => <ScoreCell score={row.score} field={field}/>
  }
}

view ResultScreen(
  id: Text,
  edit first: Text = "",
  edit last: Text = "",
  edit village: Text = "",
  edit no_village: Bool = false,
) at "/results/{id}" in Shell {
  live detail = await Server.results.detail(id, Choice {
    first: @first,
    last: @last,
    village: @village,
    no_village: @no_village,
  })

  live offered = await Server.choices.offered(Choice {
    first: @first,
    last: @last,
    village: @village,
    no_village: @no_village,
  })

  <title>{@detail.row.title}</title>
  <hgroup>
    <h1>{@detail.row.title}</h1>
    <p>{topics.label(@detail.row.crop, @detail.row.problem)}</p>
  </hgroup>
  <ChoiceForm
    offered={@offered}
    has_crop={false}
    on.choose={
      (@first, @last, @village, @no_village) =
        (value.first, value.last, value.village, value.no_village)
    }
  />
  <ScoreCards score={@detail.row.score}/>
  <h2>"By village"</h2>
  <VillageTable villages={@detail.villages}/>
  <h2>"Latest from the field"</h2>
  if @detail.latest.is_empty() {
    <p class="empty">
      if @offered.chosen == Choice {} {
        "No farmer has reported back on this yet."
      } else {
        "No farmer has reported back on this within that choice."
      }
    </p>
  }
  <ul class="list">
    for i, report in @detail.latest key i {
      <li>
        <div>
          <p class="facts">
            <span><a href="/cases/{report.case_id}">{report.farmer}</a></span>
            <span class="muted">{locale.date(report.day)}</span>
          </p>
          if not report.note.is_blank() { <q class="prose">{report.note}</q> }
        </div>
        <OutcomeBadge outcome={report.outcome}/>
      </li>
    }
  </ul>
}

view VillageTable(villages: List<VillageRow>) {
  live columns = [data_table.column("name", "Village", cell_class: "wrap")] + score_columns()

  <SearchedTable
    rows={villages}
    id_of={row => row.village}
    texts_of={row => [words.village(row.name), score_text(row.score)]}
    columns={@columns}
    label="Results by village"
    class="in-pane scores"
    empty="It wasn't given in any village."
  >
    view cell(row, field) {
      if field == "name" {
        <span class="village">{words.village(row.name)}</span>
      } else {
        <ScoreCell score={row.score} field={field}/>
      }
    }
  </SearchedTable>
}

view OutcomeBadge(outcome: Outcome) {
  match outcome {
    :helped(_) => <span class="badge success">"Helped"</span>
    :failed(_) => <span class="badge danger">"Didn't help"</span>
    :not_tried(barrier) => <span class="badge warning">"Couldn't try: {barrier.label()}"</span>
  }
}
