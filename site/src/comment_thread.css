.comments { display: grid; gap: .5rem; margin-top: 1rem }
li { flex-wrap: nowrap; align-items: start }
p { white-space: pre-wrap; overflow-wrap: anywhere }
form { gap: .5rem }
button { justify-self: end; align-self: end }
ul:not(:has(li)) { display: none }
