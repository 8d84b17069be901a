// A user's own account.
import editing { Draft }
import widgets/toasts
import ../../src/account { UserName }
import ./layout { Field, Shell }

view AccountScreen() at "/account" in Shell {
  live name = await Server.account.my_name()
  live is_officer = await Server.account.is_officer()

  <title>"Your account"</title>
  <header>
    <hgroup>
      <h1>"Your account"</h1>
      <p>
        if @is_officer { "You're a navigation officer." } else { "You're a skipper." }
      </p>
    </hgroup>
  </header>
  <div class="columns">
    <section><h2>"Name"</h2> <NameForm name={@name}/></section>
    <section><h2>"Password"</h2> <PasswordForm/></section>
  </div>
}

view NameForm(name: UserName) {
  var draft = Draft.of(name)

  <form
    edits={edit @draft}
    key={1}
    on.submit={
      await Server.account.rename(form)
      toasts.show("Your name has been changed.", kind: :success)
    }
  >
    <Field label="Your name" value={edit @draft} required autocomplete="name"/>
    <p class="muted">"Others see it beside your reports. You could add your barge's name."</p>
    <footer><button>"Change name"</button></footer>
  </form>
}

view PasswordForm() {
  <form
    on.submit={
      await Server.account.change_password(form)
      form.reset()
      toasts.show("Your password has been changed.", kind: :success)
    }
  >
    <Field
      label="Current password"
      name="old_password"
      type="password"
      required
      autocomplete="current-password"
    />
    <Field
      label="New password"
      name="new_password"
      type="password"
      required
      autocomplete="new-password"
    />
    <footer><button>"Change password"</button></footer>
  </form>
}
