// A user's own account.
import editing { Draft }
import widgets/toasts
import ../../share/profile { Profile }
import ../../src/account
import ../../src/profiles
import ./layout { Field, LinkField, Shell, TextArea }

view AccountScreen() at "/account" in Shell {
  live name = await Server.account.my_name()
  live saved = await Server.profiles.mine()
  live wants_mail = await Server.profiles.wants_mail()

  <title>"Your account"</title>
  <h1>"Your account"</h1>
  <div class="with-aside">
    <div class="panels"><NameEditor name={@name}/><ProfileEditor saved={@saved}/></div>
    <div class="panels"><MailSwitch is_on={@wants_mail}/><PasswordForm/></div>
  </div>
}

view PasswordForm() {
  var is_changed = false

  <form
    class="card"
    on.submit={
      @is_changed = false
      await Server.account.change_password(form)
      form.reset()
      @is_changed = true
    }
  >
    <h2>"Password"</h2>
    <Field
      label="Current password"
      name="old_password"
      type="password"
      required
      autocomplete="current-password"
    />
    <Field
      label="New password"
      name="new_password"
      type="password"
      required
      autocomplete="new-password"
    />
    <footer><button>"Change password"</button></footer>
    <p role="status">
      if @is_changed { "Your password has been changed." }
    </p>
  </form>
}

view NameEditor(name: account.UserName) {
  var draft = Draft.of(name)

  <form
    class="card"
    edits={edit @draft}
    key={1}
    on.submit={
      await Server.account.rename(form)
      toasts.show("Saved.", kind: :success)
    }
  >
    <Field label="The name that you sign your work with" value={edit @draft} required/>
    <button>"Save name"</button>
  </form>
}

view ProfileEditor(saved: Profile) {
  var draft = Draft.of(saved)
  live link = @draft.portfolio.text()

  // The form would read this as no portfolio, and remove the one that's saved.
  live is_only_odd_spaces = @link.is_blank() and @link.trim() != ""

  <form
    class="card"
    edits={edit @draft}
    key={1}
    on.submit={
      await Server.profiles.update(form)
      toasts.show("Saved.", kind: :success)
    }
  >
    <hgroup>
      <h2>"Profile"</h2><p>"Once you've joined a battle, anyone who is signed in can see this."</p>
    </hgroup>
    <TextArea label="About you" value={edit @draft.about}/>
    <LinkField
      label="Portfolio"
      value={edit @draft.portfolio}
      form-problem={if @is_only_odd_spaces { "Paste a full link, starting with https://." }}
    />
    <label>
      <input type="checkbox" role="switch" checked={edit @draft.takes_commissions}/>
      "Open for commissions"
    </label>
    <footer><button class="primary">"Save profile"</button></footer>
  </form>
}

view MailSwitch(is_on: Bool) {
  <div class="card panel">
    <h2>"Email"</h2>
    <label>
      <input
        type="checkbox"
        role="switch"
        checked={is_on}
        on.change={await Server.profiles.set_wants_mail(checked)}
      />
      "Email me about drawings"
    </label>
    <p class="muted">
      "You'll hear when your character is drawn, of disputes and rulings, and if the host ends your reservation."
    </p>
  </div>
}
