import router
import ./sign_in { SignInForm }

// What a visitor sees in place of any screen that needs an account.
pub view Welcome() {
  <main class="welcome">
    <div class="night-sky pitch">
      <h1>"Who Brings the Stove"</h1>
      <p>
        "Everyone comes and goes on different days. Find the night when the stove has gone home, before you're standing there with a pot of cold water."
      </p>
    </div>
    <div class="stack entry">
      if router.segments().first() == "join" {
        <p class="alert primary sign-in">
          "You've been invited on a trip. Sign in, or create an account, to see it."
        </p>
      }
      <SignInForm/>
    </div>
  </main>
}
