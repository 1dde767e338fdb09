.prose { max-width: 42rem; font-size: 1rem; line-height: 1.7; overflow-wrap: anywhere }
.prose > * { margin: 0 0 .8em }
.prose > h2 { margin: 1.4em 0 .4em; font: 600 1.35rem/1.3 var(--font-heading) }
.prose > :first-child { margin-top: 0 }
.prose ul, .prose ol { padding-inline-start: 1.5em }
.prose blockquote {
  padding: .6em 1em; border-inline-start: 3px solid var(--ring); border-radius: 0 var(--radius) var(--radius) 0;
  background: var(--muted); color: inherit;
}
h1 .fact, h2 .fact, h1 mark, h2 mark { font-weight: inherit }

/* A phone number isn't split across two lines, unless it can't fit on one. */
.prose .fact { display: inline-block; max-width: 100%; line-height: 1.3 }
