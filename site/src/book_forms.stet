// The dialogs that change the advice book.
import editing { Draft }
import ../../src/model/advice_book { Guidance }
import ../../src/problems
import ../../src/recommendations { Chapter, Listing }
import ./layout { Field, FormButtons, FormDialog }
import ./words

// `on.add` is given the new problem's id.
pub view NewProblemDialog(on.add: Text, on.close) {
  <FormDialog heading="New problem" on.close={on.close()}>
    <form
      on.submit={
        id = await Server.problems.add(form)
        await on.add(id)
        on.close()
      }
    >
      <Field label="Crop" name="crop" placeholder="Maize" required/>
      <Field label="Name of the problem" name="name" placeholder="Fall armyworm" required/>
      <FormButtons submit="Add the problem" on.cancel={on.close()}/>
    </form>
  </FormDialog>
}

pub view RenameDialog(chapter: Chapter, on.close) {
  var draft = Draft.of(chapter.topic)

  <FormDialog heading="Rename a problem" on.close={on.close()}>
    <form
      edits={edit @draft}
      key={chapter.problem_id}
      on.submit={
        await Server.problems.rename(chapter.problem_id, form)
        on.close()
      }
    >
      <Field label="Crop" value={edit @draft.crop} required/>
      <Field label="Name of the problem" value={edit @draft.name} required/>
      <FormButtons submit="Save" on.cancel={on.close()}/>
    </form>
  </FormDialog>
}

pub view NewAdviceDialog(chapter: Chapter, on.close) {
  var draft = Draft<Guidance>.blank()

  <FormDialog heading="New advice for {words.topic(chapter.topic)}" on.close={on.close()}>
    <form
      edits={edit @draft}
      key={chapter.problem_id}
      on.submit={
        _ = await Server.recommendations.add(chapter.problem_id, form)
        on.close()
      }
    >
      <GuidanceFields guidance={edit @draft}/>
      <FormButtons submit="Add the advice" on.cancel={on.close()}/>
    </form>
  </FormDialog>
}

pub view RewordDialog(listing: Listing, on.close) {
  var draft = Draft.of(listing.guidance)

  <FormDialog heading="Edit advice" on.close={on.close()}>
    <form
      edits={edit @draft}
      key={listing.id}
      on.submit={
        await Server.recommendations.reword(listing.id, form)
        on.close()
      }
    >
      <GuidanceFields guidance={edit @draft}/>
      <p class="muted">
        "Farmers who already have this advice keep the words and the days that they were told. If it's really different advice, add it as new, so that its results are counted apart."
      </p>
      <FormButtons submit="Save" on.cancel={on.close()}/>
    </form>
  </FormDialog>
}

view GuidanceFields(edit guidance: Draft<Guidance>) {
  <Field label="The advice, in a line" value={edit @guidance.title} required/>
  <label>"What to tell the farmer" <textarea value={edit @guidance.instructions}></textarea></label>
  <Field
    label="Days until it shows a result"
    type="number"
    value={edit @guidance.wait_days}
    required
  />
}
