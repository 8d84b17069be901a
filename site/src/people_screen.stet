// The officers' list of accounts. For anyone else the query is refused, and they get the error
// page.
import avatar { Avatar }
import widgets/dialog
import widgets/toasts
import ../../src/people { Person }
import ../../src/roles { Role }
import ./layout { Field, Shell }

view PeopleScreen() at "/people" in Shell {
  live everyone = await Server.people.list()

  <title>"People"</title>
  <h1>"People"</h1>
  <div class="columns">
    <section class="wide">
      <h2>"Skippers and officers"</h2>
      <ul class="list">
        for person in @everyone { <PersonRow person={person}/> }
      </ul>
    </section>
    <section>
      <h2>"Invite someone"</h2>
      <InvitationForm/>
    </section>
  </div>
}

const officers_powers = "An officer can discard anyone's reports, and can demote or disable any other officer, including you."

view InvitationForm() {
  <form
    on.submit={
      await Server.people.invite(form)
      form.reset()
      toasts.show("The invitation is on its way.", kind: :success)
    }
  >
    <Field label="Their name" name="name" required autocomplete="off"/>
    <Field label="Their email" name="email" type="email" required autocomplete="off"/>
    <label>
      "Their role"
      <select name="role">
        for role in Role.all key role {
          <option value={role}>{role.name}</option>
        }
      </select>
    </label>
    <p class="muted">{officers_powers}</p>
    <footer><button class="primary">"Invite"</button></footer>
  </form>
}

view PersonRow(person: Person) {
  <li tabindex="-1">
    <Avatar name={person.name}/>
    <div>{person.name} <small>{person.email}</small></div>
    if person.role is :officer { <span class="badge primary">"Officer"</span> }
    if person.is_invited { <span class="badge">"Invited"</span> }
    if person.is_disabled { <span class="badge danger">"Disabled"</span> }
    if person.may_change { <PersonButtons person={person}/> }
  </li>
}

view PersonButtons(person: Person) {
  live other_role = if person.role is :officer { Role.skipper } else { Role.officer }
  live verb = if person.is_disabled { "Enable" } else { "Disable" }

  <button
    class="small"
    aria-label="Make {person.email} {@other_role.name}"
    on.click={
      role = @other_role
      question = "Make {person.name} an officer?"
      if role is :skipper or await dialog.confirm(question, officers_powers, accept: "Appoint") {
        await Server.people.set_role(person.id, role)
      }
    }
  >
    "Make {@other_role.name}"
  </button>
  <button
    class="small"
    aria-label="{@verb} {person.email}"
    on.click={await Server.people.set_disabled(person.id, not person.is_disabled)}
  >
    {@verb}
  </button>
  if person.is_invited {
    <button
      class="small"
      aria-label="Delete {person.email}"
      on.click={await Server.people.withdraw(person.id)}
    >
      "Delete"
    </button>
  }
}
