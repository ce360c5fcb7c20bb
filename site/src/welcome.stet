// What a visitor sees: the idea of the contest, beside the sign-in form.
import ./character_parts { PaintDabs }
import ./sign_in { SignInForm }

pub view Welcome() {
  <main class="welcome">
    <div class="stack">
      <PaintDabs palette={["#c5381f", "#ee8a5b", "#ffd84d", "#6f9ae8", "#2451b7"]}/>
      <p class="eyebrow">"Swap Battle"</p>
      <h1>"Attack your rivals " <em>"with lovely drawings."</em></h1>
      <ol>
        <li><strong>"Pick a side,"</strong> " and describe a few characters of your own."</li>
        <li>
          <strong>"Draw the other team's."</strong> " Post the picture anywhere, and log it here."
        </li>
        <li>
          <strong>"Look out for the overlooked."</strong>
          " The fewer drawings someone has had, the more yours is worth."
        </li>
      </ol>
    </div>
    <SignInForm/>
  </main>
}
