.planner { display: flex; align-items: center; gap: 0.4rem }
.primary, .wait { min-width: 6rem }

/* There's room for two lines, so that the map and the buttons stay put as the words change. */
.summary { flex: 1; align-content: center; min-height: 2lh; font-size: 0.875rem; line-height: 1.2; text-wrap: wrap }

@media (width < 70rem) {
  .planner { flex-wrap: wrap }
  .summary { flex-basis: 100% }
  button { flex: 1; padding-inline: 0.4rem }
}

/* Beside the map on a sideways phone, the buttons still fit on one line. */
@media (width < 70rem) and (height < 36rem) {
  .primary, .wait { min-width: 5.25rem }
}
