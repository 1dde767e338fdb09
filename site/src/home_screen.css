input[type=search] { width: 100%; min-height: 2.5rem }
.shelf { padding-top: .75rem }
.shelf h2 { margin-bottom: .75rem; font: 600 1.35rem var(--font-heading) }
.shelf ul {
  display: grid; grid-template-columns: repeat(auto-fill, minmax(16rem, 1fr)); gap: .75rem;
  margin: 0; padding: 0; list-style: none;
}
.shelf li { position: relative; margin: 0; padding: 1rem; overflow-wrap: anywhere }
.shelf li:hover { border-color: var(--ring) }
.shelf p { margin-top: .25rem }
.shelf a { color: inherit; font-size: 1rem; font-weight: 600; text-decoration: none }

/* The link covers its whole card. */
.shelf a::after { content: ""; position: absolute; inset: 0 }
