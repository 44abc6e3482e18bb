@import "stet/look";

/* The build works out the page's colors from this one, which is the blue of deep, clean water. */
@palette { color: #0b6aa2; gray: cool }

/* The frame */
.brand svg { color: var(--primary-text) }
.account a { display: flex; align-items: center; gap: .5rem; min-width: 0; color: inherit; text-decoration: none }
.account span { overflow: hidden; text-overflow: ellipsis; white-space: nowrap }

.facts { --gap: .25rem 1rem; margin-top: .35rem }
.facts > span { display: inline-flex; align-items: center; gap: .35rem }

.columns.top { align-items: start }
.list.scrolling { max-height: 24rem; overflow-y: auto }

/* Forms */
.short-form { max-width: 28rem }
.hinted { display: grid; gap: .25rem }

/* Signing in */
.welcome {
  display: grid;
  grid-template-columns: repeat(auto-fit, minmax(min(22rem, 100%), 1fr));
  place-content: center;
  align-items: center;
  gap: 2rem 4rem;
  min-height: 100dvh;
  padding: 2rem max(1.25rem, 50vw - 32rem);
  background: linear-gradient(to top, var(--selected), var(--background) 70%);
}
.welcome .brand { display: flex; align-items: center; gap: .5rem; font-weight: 600; color: var(--primary-text); text-decoration: none }
.welcome h1 { font-size: clamp(1.75rem, 4vw, 2.6rem); line-height: 1.12 }
.welcome h1 + p { font-size: 1.1rem }
.welcome ol { display: grid; gap: .5rem; color: var(--muted-foreground) }
.sign-in { width: 100%; max-width: 24rem; margin-inline: auto }
.signed-out { visibility: hidden }
.sign-in-again { width: 26rem; border: 0; background: none; box-shadow: none }
.sign-in-again[open] { display: grid; gap: 1rem }
.sign-in-again > .row { order: -1 }
.sign-in-again::backdrop { background: var(--background) }
fieldset[name=code] { display: contents }
