// For a visitor, signing in loads the page afresh, at the same address.
import ../../src/account
import ./field { Field }

pub view SignInForm(on.sign_in) {
  <div class="card stack sign-in">
    <h1>"Welcome"</h1>
    <form
      on.submit={
        await Server.account.sign_in(form)
        on.sign_in()
      }
    >
      <Field label="Email" name="email" type="email" required autocomplete="username"/>
      <Field
        label="Password"
        name="password"
        type="password"
        required
        autocomplete="current-password"
      />
      <button class="primary">"Sign in"</button>
      // This loads a new page, so that a hidden page's cover doesn't stay over it.
      <a href="/forgot-password" rel="external">"Forgot your password?"</a>
    </form>
    <p class="muted">"New here? Ask your instructor for an invitation."</p>
  </div>
}
