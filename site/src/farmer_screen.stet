// One farmer, their cases, and the corrections to their details.
import locale
import ../../src/cases
import ../../src/farmers { Details }
import ../../src/problems
import ./badges { StatusBadge }
import ./farmer_corrections { FarmerCorrections }
import ./farmer_forms { CorrectFarmerDialog }
import ./layout { Shell }
import ./new_case_form { NewCaseForm }

view FarmerScreen(id: Text) at "/farmers/{id}" in Shell {
  live farmer = await Server.farmers.profile(id)
  live their_cases = await Server.cases.of_farmer(id)
  live known_problems = await Server.problems.list()
  var is_editing = false

  <title>{@farmer.name}</title>
  <header>
    <hgroup>
      <h1>{@farmer.name}</h1>
      <p class="facts">
        if not @farmer.village.is_blank() { <span>{@farmer.village}</span> }
        if @farmer.phone is some(phone) {
          <span>{phone}</span>
        } else {
          <span>"Their number shows while you hold a callback"</span>
        }
      </p>
    </hgroup>
    if @farmer.phone is some(phone) {
      <button on.click={@is_editing = true}>"Edit details"</button>
      if @is_editing {
        <CorrectFarmerDialog
          id={id}
          details={Details { name: @farmer.name, village: @farmer.village, phone }}
          on.close={@is_editing = false}
        />
      }
    }
  </header>
  <div class="columns">
    <section>
      <h2>"What are they ringing about?"</h2>
      <NewCaseForm farmer_id={id} known_problems={@known_problems}/>
    </section>
    <section>
      <h2>"Their cases"</h2>
      if @their_cases.is_empty() { <p class="empty">"This is their first call."</p> }
      <ul class="list">
        for case in @their_cases {
          <li>
            <div>
              <a href="/cases/{case.id}">{case.problem}</a>
              <small class="facts">
                <span>{locale.date(case.opened_on)}</span>
                if not case.advice.is_empty() { <span>{case.advice}</span> }
              </small>
            </div>
            <StatusBadge status={case.status}/>
          </li>
        }
      </ul>
    </section>
  </div>
  if not @farmer.corrections.is_empty() { <FarmerCorrections lines={@farmer.corrections}/> }
}
