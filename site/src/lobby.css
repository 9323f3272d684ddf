.lobby { width: min(62rem, 100vw - 1.5rem); max-width: none; background: var(--wall); color: var(--ink) }

header { display: flex; align-items: center; gap: 1rem }
h2 { margin: 0; font: italic 500 1.5rem var(--font-heading) }
.total { margin: 0 0 0 auto; color: var(--faint-ink); white-space: nowrap }

.cards { display: grid; grid-template-columns: repeat(auto-fill, minmax(8.5rem, 1fr)); gap: 0.75rem; margin: 0.75rem 0 1.25rem }

.exhibit {
  display: flex;
  flex-direction: column;
  align-items: center;
  gap: 0.2rem;
  padding: 0 0.25rem 0.6rem;
  border-radius: 0.4rem;
  background: var(--spotlight);
  box-shadow: 0 1px 3px rgb(0 0 0 / 0.2);
  transition: translate 0.15s;
}

.exhibit:hover { translate: 0 -3px }
.exhibit[aria-current="true"] { box-shadow: 0 0 0 2px var(--ink) }
.title { font: italic 1rem var(--font-heading); text-align: center }

.thumbnail { width: 100%; height: auto }
.thread { stroke: var(--faint-ink); stroke-width: 4 }
.wire { stroke: var(--ink); stroke-width: 11; stroke-linecap: round }
.dish { fill: var(--paint) }

.orders { display: flex; flex-wrap: wrap; align-items: center; gap: 0.5rem; margin-top: 0.6rem }
.orders :global(.stars) { margin-right: 1.25rem }
