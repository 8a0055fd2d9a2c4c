.planner { display: flex; align-items: center; gap: 0.4rem }
.summary { flex: 1 }
.primary, .wait { min-width: 6rem }

@media (width < 70rem) {
  .planner { flex-wrap: wrap }
  .summary { flex-basis: 100% }
  button { flex: 1 }
}

/* There's room for two lines, so that the buttons stay put as the words change. */
@media (width < 52rem) {
  .summary { min-height: 2lh }
}
