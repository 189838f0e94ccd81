// Signing in and creating an account. Either one loads the page afresh, at the same address.
import calls
import ../../src/account
import ./layout { Field }

pub view SignInForm() {
  var is_joining = false

  <div class="card stack sign-in">
    if @is_joining {
      <h2>"Pick a name to play under"</h2>
      <JoinForm/>
    } else {
      <h2>"Come aboard"</h2>
      <form on.submit={await Server.account.sign_in(form)}>
        <Field label="Name" name="name" required autocomplete="username"/>
        <Field
          label="Password"
          name="password"
          type="password"
          required
          autocomplete="current-password"
        />
        <button class="primary">"Sign in"</button>
      </form>
    }
    <button on.click={@is_joining = not @is_joining}>
      if @is_joining { "I already have an account" } else { "Create an account" }
    </button>
  </div>
}

view JoinForm() {
  action join(name: account.UserName, password: Text) {
    skip if running

    await Server.account.join(name, password) catch error {
      if error.kind is :uncertain {
        fail calls.invalid("Your account may have been created. Try signing in.")
      }

      if error.code == "taken" {
        fail calls.invalid("That name is taken. If it's yours, sign in.", field: "name")
      }

      if error.code == "bad-name" {
        fail calls.invalid("Choose a plainer name, with no slashes.", field: "name")
      }

      fail error
    }
  }

  <form on.submit={join(form)}>
    <Field label="Name" name="name" required autocomplete="username" autofocus/>
    <Field label="Password" name="password" type="password" required autocomplete="new-password"/>
    <small class="muted">"We don't ask for your email, so a lost password can't be reset."</small>
    <button class="primary">"Join"</button>
  </form>
}

// For a session that ends while a screen is open. The same member signs in with no reload.
pub view SignInAgain() {
  // Escape does nothing, since there's no screen to go back to.
  <dialog aria-label="Sign in again" class="sign-in-again" on.cancel={}>
    <SignInForm/>

    // This follows the form so that it doesn't get the focus, where a typed space would press it.
    <div class="row">
      <p>"Your session has ended."</p>
      <button class="end" on.click={Nav.reload()}>"Continue as a visitor"</button>
    </div>
  </dialog>
}
