// Records a farmer's problem, and goes on to the case, where the advice is chosen.
import router
import widgets/combobox { Option }
import ../../share/topics
import ../../src/callbacks
import ../../src/problems { ListedProblem }
import ./book_forms { NewProblemDialog }
import ./name_select { NameSelect }
import ./words

pub view NewCaseForm(farmer_id: Str, known_problems: [ListedProblem]) {
  var search = ""
  var is_adding = false
  var added_id = ""
  live options = known_problems.map(it => Option { value: it.id, label: words.topic(it.topic) })
  live by_id = Map.of(known_problems, it => (it.id, it.topic))

  <form
    class="card"
    on.submit={
      // allow(unchecked-edit): this opens a new case, and replaces nothing.
      id = await Server.callbacks.open(farmer_id, form)
      router.push("/cases/{id}")
    }
  >
    <label>
      "Problem"
      // The key starts it afresh, since `initial` doesn't replace what has been typed.
      <NameSelect
        key={@added_id}
        name="problem_id"
        aria-label="Problem"
        placeholder="Type a crop or a pest"
        required
        options={@options}
        typed={@search}
        is_named={it => topics.is_label_of(@search, @by_id[it.value].crop, @by_id[it.value].name)}
        initial={@options.first_where(it => it.value == @added_id)}
        on.search={@search = value}
      />
    </label>
    <label>"What the farmer sees" <textarea name="note"></textarea></label>
    <footer>
      <button class="primary">"Open the case"</button>
      <button type="button" class="ghost" on.click={@is_adding = true}>
        "Add an unlisted problem"
      </button>
    </footer>
  </form>
  if @is_adding {
    <NewProblemDialog on.add={(@added_id, @search) = (value, "")} on.close={@is_adding = false}/>
  }
}
