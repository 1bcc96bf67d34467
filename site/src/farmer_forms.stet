// The dialogs that add a farmer and correct one.
import editing { Draft }
import router
import ../../share/phone_numbers
import ../../src/farmers { Details }
import ./layout { Field, FormButtons, FormDialog }

// What was `searched` for fills in the number or the name, so that it needn't be typed twice.
pub view NewFarmerDialog(searched: Str, on.close) {
  live number = phone_numbers.from_search(searched)

  <FormDialog heading="Add a farmer" on.close={on.close()}>
    <form
      on.submit={
        // allow(unchecked-edit): the fields start from the search, and replace nothing.
        id = await Server.farmers.add(form)
        router.push("/farmers/{id}")
      }
    >
      <Field
        label="Their name"
        name="name"
        value={if @number is none { searched } else { "" }}
        required
        autocomplete="off"
      />
      <Field
        label="Their phone"
        name="phone"
        type="tel"
        value={@number else ""}
        required
        autocomplete="off"
      />
      <Field label="Their village" name="village"/>
      <FormButtons submit="Add the farmer" on.cancel={on.close()}/>
    </form>
  </FormDialog>
}

pub view CorrectFarmerDialog(id: Str, details: Details, on.close) {
  var draft = Draft.of(details)

  <FormDialog heading="The farmer's details" on.close={on.close()}>
    <form
      edits={edit @draft}
      key={id}
      on.submit={
        await Server.farmers.correct(id, form)
        on.close()
      }
    >
      <Field label="Their name" value={edit @draft.name} required autocomplete="off"/>
      <Field label="Their phone" type="tel" value={edit @draft.phone} required autocomplete="off"/>
      <Field label="Their village" value={edit @draft.village}/>
      <FormButtons submit="Save" on.cancel={on.close()}/>
    </form>
  </FormDialog>
}
