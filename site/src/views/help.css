.help { width: min(40rem, 100vw - 1rem); max-width: none }

h2 { margin: 0 0 0.5rem; outline: none; font-size: 1.8rem }
h3 { margin: 1rem 0 0.2rem; font-size: 1.15rem }
p { margin: 0 }
p + p { margin-top: 0.5rem }
ul { display: grid; gap: 0.3rem; margin: 0; padding-left: 1.1rem }
li { margin: 0 }
button { margin-top: 1.1rem }
