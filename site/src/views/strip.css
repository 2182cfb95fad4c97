.strip { position: relative; display: flex; height: 2.9rem; margin-block: 0.45rem }
.strip::after {
  position: absolute;
  inset: -0.45rem auto -0.45rem calc(50% - 1px);
  width: 2px;
  border-block: 0.75rem solid var(--foreground);
  content: "";
  pointer-events: none;
}

.slice {
  container-type: inline-size;
  display: grid;
  flex: none;
  place-content: center stretch;
  overflow: hidden;
  box-shadow: inset -1px 0 var(--sheet);
  color: #231d14;
  font-size: 0.72rem;
  line-height: 1.25;
  text-align: center;
  white-space: nowrap;
  transition: width 0.3s, opacity 0.3s;
}

.slice:first-child { border-radius: 6px 0 0 6px }
.slice:last-child { border-radius: 0 6px 6px 0 }
.slice > * { overflow: hidden; text-overflow: ellipsis }
.faded { opacity: 0.3 }

@container (width < 1.9rem) {
  .slice > * { display: none }
}
