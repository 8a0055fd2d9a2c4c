.tools { top: var(--inset); right: var(--inset); display: flex; padding: 0.2rem }

.footnote {
  right: var(--inset);
  bottom: var(--inset);
  display: flex;
  flex-wrap: wrap;
  align-items: center;
  gap: 0 0.9rem;
  margin-left: var(--inset);
  padding: 0.35rem 0.7rem;
  font-size: 0.8rem;
  pointer-events: none;
}

.footnote button { font-size: inherit; pointer-events: auto }

.swatch::before {
  content: "";
  display: inline-block;
  width: 0.9rem;
  height: 0.7rem;
  margin-right: 0.35rem;
  border-radius: 2px;
  vertical-align: middle;
}

.sunny::before { background: #fab024 }
.sunless::before { background: #65589c }
.crossing::before { height: 0.2rem; background: #c2381f }

@container (height < 20rem) or (width < 22rem) {
  .footnote { padding-block: 0.15rem }
}

@container (width < 36rem) {
  .tools { flex-wrap: wrap; width: 6.8rem }
  .tools button { flex: 1 0 auto }
  .tools button:not(.icon) { width: 100% }
}
