// The advice book.
import ../../src/problems
import ./layout { Field, Shell }

view BookScreen() at "/" in Shell {
  live listed = await Server.problems.list()

  <h1>"Advice book"</h1>
  <ul class="list">
    for problem in @listed { <li>"{problem.topic.crop}: {problem.topic.name}"</li> }
  </ul>
  <form
    class="card short-form"
    on.submit={
      _ = await Server.problems.add(form)
      form.reset()
    }
  >
    <Field label="Crop" name="crop" required/>
    <Field label="Problem" name="name" required/>
    <button class="primary">"Add a problem"</button>
  </form>
}
