/* Reversing the row makes a long river start scrolled to its latest end. */
.scroller { display: flex; flex-direction: row-reverse; overflow-x: auto }
.river { --height: 24rem; display: flex; flex: 1 0 auto; align-items: start; padding: 4px 0.75rem }

.ribbons { flex: 1 0 1.75rem; width: 1.75rem; margin-inline: -0.5px; height: var(--height) }
path { fill: var(--tone) }
path.moves { opacity: 0.6 }
path.unresolved { fill: #ecdab4 }

.column { flex: 0.3 0 auto; width: 4.3rem }
.column.shown { width: 7.5rem }
.later:not(.column), .later .bands { opacity: 0.3 }
.bands { position: relative; height: var(--height) }
.shown .bands { z-index: 1; border-radius: 4px; outline: 1.5px solid var(--muted-foreground); outline-offset: 2px }

.band {
  position: absolute;
  inset-inline: 0;
  display: flex;
  justify-content: space-between;
  align-items: center;
  gap: 0.25rem;
  min-height: 1px;
  padding-inline: 0.25rem;
  color: #231d14;
  font-size: 0.7rem;
  line-height: 1;
  white-space: nowrap;
  cursor: pointer;
}

.column:not(.shown) .tall { flex-direction: column; justify-content: center; gap: 0; padding: 0 }
.band:hover { filter: brightness(1.08) }
.holder { max-width: 100%; padding-block: 2px; overflow: hidden; text-overflow: ellipsis }

.stop { display: grid; gap: 0; width: calc(100% + 1.5rem); margin: 0.6rem -0.75rem 0; padding: 0.25rem; border-radius: 6px; text-align: center; justify-content: stretch }
.stop:hover, .shown .stop { background: var(--paper) }
.stop strong { font-family: var(--font-heading); font-size: 1.05rem }
.stop small { color: var(--muted-foreground); font-size: 0.75rem; line-height: 1.3; overflow-wrap: anywhere; white-space: normal }
