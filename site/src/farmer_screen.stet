// One farmer, and their cases.
import ../../src/farmers { Details }
import ./farmer_forms { CorrectFarmerDialog }
import ./layout { Shell }

view FarmerScreen(id: Text) at "/farmers/{id}" in Shell {
  live farmer = await Server.farmers.profile(id)
  var is_editing = false

  <title>{@farmer.name}</title>
  <header>
    <hgroup>
      <h1>{@farmer.name}</h1>
      <p class="facts">
        if not @farmer.village.is_blank() { <span>{@farmer.village}</span> }
        if @farmer.phone is some(phone) {
          <span>{phone}</span>
        } else {
          <span>"Their number shows while you hold a callback"</span>
        }
      </p>
    </hgroup>
    if @farmer.phone is some(phone) {
      <button on.click={@is_editing = true}>"Edit details"</button>
      if @is_editing {
        <CorrectFarmerDialog
          id={id}
          details={Details { name: @farmer.name, village: @farmer.village, phone }}
          on.close={@is_editing = false}
        />
      }
    }
  </header>
}
