@import "stet/look";

/* The blue of river ice. Text and controls are large, for a phone that's held in a pump house. */
@palette { color: #0b5f86; gray: cool }

:root {
  --font-size: 16px;
  --font-heading: Charter, "Bitstream Charter", "Iowan Old Style", Georgia, serif;
  --radius: 10px;
  --spacing: 4.5px;
  --winter-sky: linear-gradient(140deg, #0b2a3c 30%, #0b5f86 78%, #23858a);
  --clear: light-dark(#15693f, #74d6a0);
  --clear-wash: light-dark(#e7f6ed, #12301f);
  --stuck: light-dark(#8a4a00, #f5bd66);
  --stuck-wash: light-dark(#fff3dc, #382710);
  --caution: light-dark(#a3241b, #ffa79e);
  --caution-wash: light-dark(#fdeeec, #3a1815);
}

main { overflow-wrap: anywhere }
main > section { border-top: 1px solid var(--border) }
table { overflow-wrap: normal }
:is(.step-body, .next-move, .action-bar, .tally, article.reading, .record .stack) > p { max-width: none; margin: 0 }
.reading { width: 100%; max-width: 48rem; margin-inline: auto }
.reading > form, main > form.card { max-width: none }
.eyebrow { color: var(--primary-text); font-size: 0.8rem; font-weight: 600; letter-spacing: 0.06em; text-transform: uppercase }
.note { padding: 0.25rem 1rem; border-inline-start: 3px solid var(--primary); white-space: pre-line }
.badges { --gap: 0.5rem; flex-wrap: wrap }
.badges a { height: auto; white-space: normal; text-decoration: none }
.field-pair { --column-width: 10rem; --gap: 1rem }
main > form.password-form { max-width: 28rem }

/* On a tablet, the bar has room for the links but not for the names. */
@media (48rem < width <= 74rem) {
  .bar-label { display: none }
}

/* ## Steps */

.needs { padding: 0.9rem 1.1rem; border-radius: var(--radius); background: var(--muted) }
.needs p, .step-text, .caution span { white-space: pre-line }
.steps { margin: 0; padding: 0; list-style: none }
.step { display: flex; gap: 1rem; margin: 0; padding-block: 1rem; break-inside: avoid }
.step + .step { border-top: 1px solid var(--border) }
.step-number {
  display: grid;
  flex: none;
  place-items: center;
  width: 2rem;
  height: 2rem;
  border-radius: 50%;
  background: var(--primary);
  color: var(--primary-foreground);
  font-weight: 650;
}
.step-body { display: grid; flex: 1; gap: 0.5rem; min-width: 0 }
.step-text { padding-top: 0.1rem; font-size: 1.1rem }
.caution { padding: 0.4rem 0.75rem; border-radius: var(--radius); background: var(--caution-wash); color: var(--caution) }
p.caution { display: flex; gap: 0.5rem }
p.caution svg { flex: none; margin-top: 0.2rem }

/* ## Writing */

.step-editors > li { align-items: start; gap: 0.5rem; padding-block: 0.75rem 0.4rem }
.step-editors textarea { min-height: 2.5rem; resize: none }
.step-editors label { color: var(--caution) }
.step-editors .step-body { gap: 0.35rem }
.step-tools { --gap: 0 }
.step-tools button { color: var(--muted-foreground) }
.add-step { width: 100% }

/* ## The handbook */

main > input[type=search] { width: 100%; max-width: 32rem; height: 2.75rem }
.chapter { display: flex; align-items: center; gap: 0.6rem }
.chapter svg { color: var(--primary-text) }
.entry-cards {
  display: grid;
  grid-template-columns: repeat(auto-fill, minmax(min(100%, 19rem), 1fr));
  gap: 0.75rem;
  padding: 0;
  list-style: none;
}
.entry-cards li { margin: 0 }
.entry-cards a { display: grid; align-content: space-between; gap: 0.4rem; height: 100%; color: inherit; text-decoration: none }
.entry-cards a:hover { border-color: var(--primary) }
.entry-cards strong { font: 700 1.15rem/1.3 var(--font-heading) }
.seal { display: flex; gap: 0.6rem; padding: 0.7rem 1rem; border-radius: var(--radius); background: var(--clear-wash); color: var(--clear) }
.seal svg { flex: none; width: 1.4rem; height: 1.4rem }
.step > input[type=checkbox], .paper-box { flex: none; width: 1.9rem; height: 1.9rem; margin: 0 }
.paper-box { border: 1px solid; border-radius: 5px }
.action-bar button { min-height: 2.75rem }
.action-bar .row button { flex-grow: 1 }
.action-bar {
  display: flex;
  flex-wrap: wrap;
  align-items: center;
  gap: 0.75rem;
  padding-top: 1rem;
  border-top: 1px solid var(--border);
}
.paper-page + .paper-page { break-before: page }
.pull-list { padding: 0; list-style: none }
.pull-list li { display: grid; gap: 0.25rem; margin: 0; padding-block: 0.9rem; border-top: 1px solid var(--border); break-inside: avoid }
.pull-list strong { font: 700 1.15rem/1.3 var(--font-heading) }
.pull-list p { max-width: none; margin: 0 }
.pull-list .departure { font-weight: 600 }

@media screen {
  .paper-box { display: none }
  .step.done .step-text { color: var(--muted-foreground) }
  .step.done .step-number { background: var(--muted); color: var(--muted-foreground) }
}

@media print {
  .action-bar, .screen-only, .shell > header { display: none }
  .step-number { border: 1px solid; background: none; color: inherit }
  .caution { border: 1px solid }
}

/* ## Marks */

.clear { --mark: var(--clear); --mark-wash: var(--clear-wash) }
.stuck { --mark: var(--stuck); --mark-wash: var(--stuck-wash) }
.unmarked { --mark: var(--muted-foreground); --mark-wash: var(--muted) }
.mark-note { display: flex; gap: 0.5rem; color: var(--mark); font-size: 0.925rem; white-space: pre-line }
.mark-note svg { flex: none; margin-top: 0.2rem }
.mark-note.stuck { padding: 0.5rem 0.75rem; border-radius: var(--radius); background: var(--mark-wash) }
.mark-buttons { display: grid; grid-template-columns: 1fr 1fr; gap: 0.5rem; max-width: 24rem }
.mark-buttons button { min-height: 3rem; white-space: nowrap }
.mark-buttons [aria-pressed=true] { border-color: var(--mark); background: var(--mark); color: var(--mark-wash) }
.mark-strip { display: flex; flex-wrap: wrap; gap: 3px }
.mark-strip span {
  width: 1.5rem;
  border-radius: 5px;
  background: var(--mark-wash);
  color: var(--mark);
  font-size: 0.75rem;
  font-weight: 600;
  line-height: 1.5rem;
  text-align: center;
}
.mark-strip .stuck { background: var(--mark); color: var(--mark-wash) }
.tally { display: grid; gap: 0.25rem; font-size: 0.9rem }
.send-backs { margin-top: 1rem }
.send-backs ol { display: grid; gap: 0.6rem; margin-top: 0.75rem; padding: 0; list-style: none }
.send-backs li { display: grid; gap: 0.6rem; margin: 0 }
.send-backs p { max-width: none; margin: 0; white-space: pre-line }

/* ## Flags */

.flag-button { justify-self: start; min-height: 2.5rem; margin-inline-start: -0.6rem; color: var(--muted-foreground) }
.flagged { display: flex; gap: 0.5rem; padding-top: 0.25rem; color: var(--stuck); font-size: 0.925rem }
.flagged svg { flex: none; margin-top: 0.2rem }
.step-warning { display: grid; gap: 0.2rem; padding: 0.6rem 0.75rem; border: 2px dashed; border-radius: var(--radius); background: var(--stuck-wash); color: var(--stuck) }
.step-warning strong { display: flex; align-items: center; gap: 0.5rem }
.step-warning p { max-width: none; margin: 0; color: var(--foreground); white-space: pre-line }
.step-warning small { color: inherit }
.entry-cards .badge { justify-self: start }
.gone-step { display: grid; gap: 0.5rem }
.gone-step > p { max-width: none; margin: 0 }
.open-flags { margin-bottom: 1.75rem }
.open-flags .flag-list { gap: 0.6rem; margin-top: 0.75rem }
.flag-story { display: grid; justify-items: start; gap: 0.35rem; padding-inline-start: 0.75rem; border-inline-start: 3px solid var(--border) }
.flag-story p { max-width: none; margin: 0; font-size: 0.925rem; white-space: pre-line }
.flag-list { display: grid; gap: 1.25rem; padding: 0; list-style: none }
.flag-list li { display: grid; gap: 0.5rem; margin: 0 }

/* The focus is on a button, so a question that lists many flags would open scrolled past its top. */
dialog.confirm p { max-height: 55dvh; overflow-y: auto; white-space: pre-line; overflow-wrap: anywhere }

/* ## A routine's record */

.next-move { display: flex; flex-wrap: wrap; align-items: center; gap: 0.75rem; margin-bottom: 1.75rem }
.next-move form > div { min-width: 11rem }
.next-move > :first-child { flex: 1 1 18rem; font-size: 1.1rem }
.next-move > .alert { flex-basis: 100% }
.record { display: grid; gap: 2rem 3.5rem; align-items: start; grid-template-columns: minmax(0, 1fr) }
.record aside { display: grid; gap: 1.75rem }
.record aside h2 { margin-bottom: 0.4rem; font-size: 1.1rem }
.take-out { max-width: none; white-space: pre-line }
.trial-list .mark-strip { margin-top: 0.4rem }

@media (min-width: 56rem) {
  .record { grid-template-columns: minmax(0, 1fr) 18rem }
}

/* ## Today */

.greeting { padding: clamp(1.25rem, 4vw, 2.25rem); border-radius: calc(var(--radius) * 1.5); background: var(--winter-sky) }
.greeting h1, .greeting p { color: white }
.tasks { display: grid; gap: 0.6rem; margin-bottom: 2rem; padding: 0; list-style: none }
.tasks:not(:has(li)) { display: none }
.tasks li { display: flex; flex-wrap: wrap; align-items: center; gap: 0.6rem 1rem; margin: 0; padding-block: 0.9rem }
.tasks li > div { flex: 1 1 16rem }
.tasks p { margin: 0 }
.own-routines li { flex-wrap: wrap }
.own-routines li > div { flex: 1 1 14rem }
.tasks strong { font: 700 1.15rem/1.3 var(--font-heading) }

/* ## Signing in */

.welcome {
  display: flex;
  flex-wrap: wrap;
  place-content: center;
  align-items: center;
  gap: 2rem 5rem;
  min-height: 100dvh;
  padding: 1.5rem;
  background: var(--winter-sky);
}
.welcome > :first-child { max-width: 28rem; color: white }
.welcome > :first-child svg { width: 3rem; height: 3rem; color: #8fdcf0 }
.welcome h1 { font-size: clamp(2rem, 6vw, 3.25rem); line-height: 1.1; color: inherit }
.welcome .sign-in { margin: 0 }
.sign-in { width: 100%; max-width: 24rem; margin-inline: auto }
.signed-out { visibility: hidden }
.sign-in-again { width: 26rem; border: 0; background: none; box-shadow: none }
.sign-in-again[open] { display: grid; gap: 1rem }
.sign-in-again > .row { order: -1 }
.sign-in-again::backdrop { background: var(--background) }
