@import "stet/look";

/* The blue of river ice. Text and controls are large, for a phone that's held in a pump house. */
@palette { color: #0b5f86; gray: cool }

:root {
  --font-size: 16px;
  --font-heading: Charter, "Bitstream Charter", "Iowan Old Style", Georgia, serif;
  --radius: 10px;
  --night: #0b2a3c;
}

.badges { --gap: 0.5rem }
.field-pair { --column-width: 10rem; --gap: 1rem }
.password-form { max-width: 28rem }

/* ## Signing in */

.welcome {
  display: flex;
  flex-wrap: wrap;
  place-content: center;
  align-items: center;
  gap: 2rem 5rem;
  min-height: 100dvh;
  padding: 1.5rem;
  background: linear-gradient(165deg, var(--night) 35%, #0b5f86 80%, #2c9a9a);
}
.welcome > :first-child { max-width: 28rem; color: white }
.welcome > :first-child svg { width: 3rem; height: 3rem; color: #8fdcf0 }
.welcome h1 { font-size: clamp(2rem, 6vw, 3.25rem); line-height: 1.1; color: inherit }
.welcome .sign-in { margin: 0 }
.sign-in { width: 100%; max-width: 24rem; margin-inline: auto }
.signed-out { visibility: hidden }
.sign-in-again { width: 26rem; border: 0; background: none; box-shadow: none }
.sign-in-again[open] { display: grid; gap: 1rem }
.sign-in-again > .row { order: -1 }
.sign-in-again::backdrop { background: var(--background) }
fieldset[name=code] { display: contents }
