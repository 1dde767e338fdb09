@import "stet/look";

/* The build works out the page's colors from this one. */
@palette { color: #2b5c9e; gray: warm }

:root {
  --font-heading: "Iowan Old Style", Charter, "Bitstream Charter", "Sitka Text", Cambria, Georgia, serif;
}

h1 { font-size: 1.875rem; overflow-wrap: anywhere }

/* Signing in */
.lobby { width: min(26rem, 100% - 2rem); margin: 12vh auto 2rem }
.lobby .emblem { width: 2.5rem; height: 2.5rem; color: var(--primary-text) }
.signed-out { visibility: hidden }
.sign-in-again { width: 26rem; border: 0; background: none; box-shadow: none }
.sign-in-again[open] { display: grid; gap: 1rem }
.sign-in-again > .row { order: -1 }
.sign-in-again::backdrop { background: var(--background) }

/* The frame */
.whoami { flex-wrap: nowrap; justify-content: space-between }
.whoami a { display: flex; align-items: center; gap: .6rem; color: inherit; text-decoration: none; line-height: 1.25 }
.whoami small { display: block; color: var(--muted-foreground); text-transform: capitalize }

/* A fact's value looks the same wherever it's shown. */
.fact {
  padding: .05em .25em; border-radius: .25em; box-decoration-break: clone;
  background: var(--selected); color: var(--primary-text); font-weight: 500; text-decoration: none;
}
a.fact:hover { text-decoration: underline }
.present-value { font: 600 2.25rem/1.2 var(--font-heading); color: var(--primary-text); overflow-wrap: anywhere }
.values > li { align-items: start; overflow-wrap: anywhere }
.values small { white-space: normal }
.spellings { --gap: .35rem; margin-top: .35rem; font-size: .85rem }
.spellings .badge { height: auto; min-height: 1.5rem; max-width: 100%; white-space: normal }
.spellings .badge button { display: grid; flex: none; place-items: center; width: 1.5rem; height: 1.5rem; margin-inline-end: -.4rem }

/* A main column, with notes beside it if there's room. */
.with-margin { display: flex; flex-wrap: wrap; align-items: start; gap: 2rem 3rem }
.with-margin > :first-child { flex: 99 1 26rem; min-width: 0 }
.with-margin > aside { flex: 1 1 19rem; min-width: 0 }

/* The editor */
.editor { max-width: none }
.editor .columns { display: grid; grid-template-columns: repeat(auto-fit, minmax(min(20rem, 100%), 1fr)); gap: 1rem 1.5rem }
.preview { max-height: 75vh; overflow: auto }
.preview h1 { font-size: 1.6rem }
.text-field { --gap: .5rem }
.text-field textarea { min-height: 14rem; max-height: 55vh; font-size: .95rem; line-height: 1.6 }
.text-field [role=combobox] { width: 100% }
.text-field [role=listbox] { max-height: 18rem; overflow: auto }
.text-field [aria-selected=true] { background: var(--secondary) }

/* A hand-typed copy is amber while it's right, and red once it's out of date. */
mark {
  padding: .05em .2em; border-radius: .25em; box-decoration-break: clone;
  background: var(--warning-soft); color: var(--warning); font-weight: 500;
  text-decoration: underline dotted; text-underline-offset: .25em;
}
mark.outdated { background: var(--destructive-soft); color: var(--destructive); text-decoration-style: wavy }
mark.dismissed { background: var(--secondary); color: inherit; text-decoration: none }
.fact-group h2 .fact { font: 500 .9rem var(--font-sans); padding: .15em .4em; overflow-wrap: anywhere }
nav .count.danger { background: var(--destructive-soft); color: var(--destructive) }
.fact-group, aside .card { --gap: .75rem }
.facts-used .fact { max-width: 55%; overflow-wrap: anywhere }
