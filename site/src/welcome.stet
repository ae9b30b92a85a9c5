// What a visitor sees.
import ./sign_in { SignInForm }

pub view Welcome() {
  <main class="welcome">
    <div class="stack">
      <Sloop/>
      <h1>"What our sloop can do"</h1>
      <p class="muted">
        "Pool your speed readings with your friends', and find out which sails and heading make the best progress upwind."
      </p>
    </div>
    <SignInForm/>
  </main>
}

view Sloop() {
  <svg viewBox="0 0 240 200" aria-hidden="true">
    <g transform="rotate(-5 120 165)">
      <path class="main-sail" d="M 122 8 V 140 H 48 Q 72 60 122 8 Z"/>
      <path class="jib" d="M 128 18 Q 184 72 200 144 Q 164 134 130 142 Q 144 82 128 18 Z"/>
      <path class="hull" d="M 36 150 H 210 Q 196 172 172 176 H 58 Q 42 170 36 150 Z"/>
    </g>
    <path class="waves" d="M 8 186 q 14 -10 28 0 t 28 0 t 28 0 t 28 0 t 28 0 t 28 0 t 28 0 t 28 0"/>
  </svg>
}
