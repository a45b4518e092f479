@import "stet/look";

/* Blue ink on warm paper, so that red is left for what falls short. */
@palette { color: #2b4a9b; gray: warm }

:root {
  --font-serif: "Iowan Old Style", Charter, "Bitstream Charter", Georgia, serif;
  --font-heading: var(--font-serif);
}

/* Any name or title may be one long word. A figure beside one still has to stay whole. */
body { overflow-wrap: anywhere }
.axis, .figure, .number, .question-number, .division strong, .tally strong { overflow-wrap: normal }
.list small, .account button { white-space: normal }
.account button { flex: 0 1 auto; height: auto; text-align: start }

/* A screen's main column, with a panel beside it if there's room. */
.with-aside { display: grid; grid-template-columns: minmax(0, 1fr); gap: 1.5rem; align-items: start }
@media screen and (width >= 70rem) {
  .with-aside { grid-template-columns: minmax(0, 1fr) 21rem }
  .with-aside > .sticky { position: sticky; top: 1.5rem; max-height: calc(100dvh - 3rem); overflow-y: auto }
}

.wording { font: 1.0625rem/1.6 var(--font-serif); white-space: pre-wrap; overflow-wrap: anywhere }

/* Each paragraph that someone writes runs the way of its first letter, from that edge of its column. */
.wording, .comment-text, textarea { unicode-bidi: plaintext; max-width: none }
input[type=search] { unicode-bidi: plaintext }

.short-form { max-width: 28rem }

/* A one-line form, with a name, a number and a button. */
.add-row { display: flex; flex-flow: row wrap; align-items: start; gap: .75rem }
.add-row > div { flex: 0 1 8.5rem }
.add-row > div:first-child { flex: 1 1 10rem; max-width: 24rem }
@media (width >= 32rem) {
  .add-row > button { margin-top: calc(1lh + .375rem) }
}

.sign-in { width: 100%; max-width: 24rem; margin-inline: auto }
.signed-out { visibility: hidden }
.sign-in-again { width: 26rem; border: 0; background: none; box-shadow: none }
.sign-in-again[open] { display: grid; gap: 1rem }
.sign-in-again > .row { order: -1 }
.sign-in-again::backdrop { background: var(--background) }
fieldset[name=code] { display: contents }

@media print {
  .unprinted, .shell > header { display: none }
}
