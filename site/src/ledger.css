.ledger { container-type: inline-size; margin: 0; padding: 0; list-style: none; font-variant-numeric: tabular-nums }

li, .sums {
  display: grid;
  grid-template-columns: 1fr 2.75rem 1fr;
  align-items: center;
}

li {
  padding: 0.4rem 0 0.3rem;
  border-top: 1px solid color-mix(in srgb, var(--ink) 15%, transparent);
}

.balanced { color: var(--level) }

.sums { grid-column: 1 / -1; margin: 0; font-size: 1.05rem; line-height: 1.4 }
.sums > span:nth-last-child(3), .chips:first-child { justify-self: end }
.sign { text-align: center }
.penciled { color: var(--pencil); font-style: italic }

.beam {
  justify-self: center;
  width: 1.9rem;
  border-top: 2px solid;
  transition: rotate 0.6s;
}

.chips { display: flex; gap: 2px }

/* Seven cups don't fit in one line here. */
@container (width < 15rem) {
  .chips { flex-wrap: wrap }
  .chips:first-child { justify-content: end }
}

.cup-chip {
  width: 1.6rem;
  border-radius: 2px 2px 1rem 1rem;
  background: var(--paint);
  color: var(--on-paint);
  font-size: 0.7rem;
  font-weight: 700;
  line-height: 1rem;
  text-align: center;
}
