.question-tools { display: flex; margin: -0.2rem -0.45rem -0.2rem 0 }
.question-tools button { color: inherit }
.question-tools button:hover { background: rgb(255 255 255 / 0.18) }
.empty .row { justify-content: center; margin-top: 1rem }
