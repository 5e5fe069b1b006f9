// What a visitor sees in place of any screen that needs an account.
import ./layout { Brand }
import ./sign_in { SignInForm }

pub view Welcome() {
  <main class="welcome">
    <div class="pitch">
      <h1>"One roof, one sitting, one answer."</h1>
      <p>
        "Your electrician quotes every option as a tree of questions. The owners answer them all at once, and the majorities lead to a single job and its price."
      </p>
      <Rooftop/>
    </div>
    <div class="stack entry">
      <Brand/>
      <SignInForm/>
      <p class="muted">
        "Here to vote or to quote? Use the email address that your building's chair has for you."
      </p>
    </div>
  </main>
}

// A small block of flats, with panels on its roof.
view Rooftop() {
  <svg viewBox="0 0 400 220" aria-hidden="true">
    <circle cx="322" cy="52" r="50" fill="#f0a714" opacity="0.15"/>
    <circle cx="322" cy="52" r="32" fill="#f7b733"/>
    <rect x="346" y="160" width="6" height="60" fill="#d9cdb8"/>
    <circle cx="349" cy="152" r="26" fill="#5e8f72"/>
    <circle cx="330" cy="168" r="17" fill="#4c7a60"/>
    <circle cx="369" cy="170" r="16" fill="#4c7a60"/>
    <rect x="50" y="106" width="240" height="114" fill="#f3e6d0"/>
    <polygon points="36,108 70,52 270,52 304,108" fill="#c0623c"/>
    for column in 0..6 {
      for row in 0..2 {
        <rect
          x="{76 + column * 32}"
          y="{60 + row * 21}"
          width="28"
          height="18"
          rx="2"
          fill="#14294a"
          stroke="#9cc3f0"
        />
      }
    }
    for column in 0..5 {
      for row in 0..2 if (column, row) != (2, 1) {
        <rect
          x="{68 + column * 44}"
          y="{124 + row * 46}"
          width="28"
          height="28"
          rx="2"
          fill={if (column + row * 2) % 3 == 0 { "#f7b733" } else { "#35577f" }}
        />
      }
    }
    <rect x="154" y="170" width="32" height="50" rx="2" fill="#c0623c"/>
  </svg>
}
