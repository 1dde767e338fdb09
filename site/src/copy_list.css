.copies { margin: 0; padding: 0; list-style: none; outline: none }
.copies li {
  display: flex; flex-wrap: wrap; align-items: center; gap: .5rem 2rem;
  margin: 0; padding: .75rem 0; border-top: 1px solid var(--border);
}
.copies li:last-child { padding-bottom: 0 }
.copies .row { --gap: .25rem }
.finding { flex: 1 1 22rem; min-width: 0; overflow-wrap: anywhere }
.where { display: flex; flex-wrap: wrap; align-items: center; gap: .1rem .6rem; margin-bottom: .2rem }
.where a { color: inherit; font-weight: 600; text-decoration: none }
.where a:hover { text-decoration: underline }
.where .badge { height: auto; white-space: normal }
.unsearched { overflow-wrap: anywhere }
