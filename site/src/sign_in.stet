// Signing in and joining. Either one loads the page afresh, at the same address.
import calls
import ../../share/names { PersonName }
import ../../src/account
import ./layout { Field }

pub view SignInForm(is_new: Bool = false) {
  var is_joining = is_new

  <div class="card stack sign-in">
    <h2>
      if @is_joining { "Pull up a chair" } else { "Welcome back" }
    </h2>
    if @is_joining {
      <JoinForm/>
    } else {
      <form on.submit={await Server.account.sign_in(form)}>
        <Field label="Email" name="email" type="email" required autocomplete="username"/>
        <Field
          label="Password"
          name="password"
          type="password"
          required
          autocomplete="current-password"
        />
        <button class="primary">"Sign in"</button>
        // This loads a new page, so that SignInAgain doesn't stay over it.
        <a href="/forgot-password" rel="external">"Forgot your password?"</a>
      </form>
    }
    <button on.click={@is_joining = not @is_joining}>
      if @is_joining { "I already have an account" } else { "Create an account" }
    </button>
  </div>
}

// The last code that was mailed. `field_key` is new each time, which empties the field for it.
data SentCode {
  address: Text,
  is_replacement: Bool,
  field_key: Int,
  is_address_corrected: Bool = false,
}

// The server first answers by mailing a code. The form is then sent again with that.
view JoinForm() {
  var sent: SentCode? = none

  fn ask_for_code(name: PersonName, email: Text, password: Text) {
    await Server.account.join(name, email, password, none)
    @sent = SentCode {
      address: email,
      is_replacement: @sent is not none,
      field_key: (@sent?.field_key else 0) + 1,
    }
  }

  action join(name: PersonName, email: Text, password: Text, code: Text?) {
    skip if running

    if code is none { return await ask_for_code(name, email, password) }
    await Server.account.join(name, email, password, code) catch error {
      if error.kind is :uncertain {
        fail calls.invalid("Your account may have been created. If you can't sign in, try again.")
      }

      fail error
    }
  }

  <form on.submit={join(form)}>
    <Field
      label="Email"
      name="email"
      type="email"
      required
      autocomplete="username"
      autofocus
      on.input={if edit @sent is some(code) { code.is_address_corrected = value != code.address }}
    />
    <Field label="Name" name="name" dir="auto" required autocomplete="name"/>
    <Field label="Password" name="password" type="password" required autocomplete="new-password"/>
    <fieldset name="code">
      if @sent is some(code) {
        <p role="status">
          if code.is_replacement {
            "We've emailed you a new code."
          } else {
            "We've emailed you a code."
          }
        </p>

        // Once the address is corrected, sending the form with no code asks for one.
        <Field
          key={code.field_key}
          label="Code"
          hint="It went to {code.address}, and lasts an hour. If it doesn't come, check your address above and ask for a new one. After five, we send one every 12 minutes at most."
          name="code"
          required={not code.is_address_corrected}
          autocomplete="one-time-code"
          autofocus
        />
      }
    </fieldset>
    <button class="primary">"Create my account"</button>
    if @sent is not none {
      <button type="button" on.click={await ask_for_code(form)}>"Send a new code"</button>
    }
  </form>
}

// For a session that ends while a screen is open. The same member signs in with no reload.
pub view SignInAgain() {
  // Escape does nothing, since there's no screen to go back to.
  <dialog aria-label="Sign in again" class="sign-in-again" on.cancel={}>
    <SignInForm/>

    // This follows the form so that it doesn't get the focus, where a typed space would press it.
    <div class="row">
      <p>"Your session has ended."</p>
      <button class="end" on.click={Nav.reload()}>"Continue as a visitor"</button>
    </div>
  </dialog>
}
