// What a visitor sees: the app's idea in one picture, and the form to sign in.
import ./sign_in { SignInForm }

pub view Welcome() {
  <main class="welcome">
    <div class="stack">
      <h1>"Was it down for everyone?"</h1>
      <p>
        "Hand in the time that a broken system kept you off the phones. If enough colleagues lost the same minutes, nobody has to argue for them."
      </p>
      <svg viewBox="0 0 400 132" role="img" aria-label="Three claims, green where they all overlap">
        <rect class="band" x="130" y="0" width="140" height="132" rx="8"/>
        for row, (x, width) in [(20, 250), (130, 250), (80, 230)] key row {
          <rect class="alone" x={x} y={18 + row * 36} width={width} height="24" rx="5"/>
          <rect class="together" x="130" y={18 + row * 36} width="140" height="24"/>
        }
      </svg>
    </div>
    <SignInForm/>
  </main>
}
