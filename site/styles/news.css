/* Where messages go in each layout of layouts.css.

   The news is `.toasts`. It lies over the map, but never over the ending's chart, which is `.framed`.
   `#notices` says that the storage is full. That comes up at each change of plan, so it's kept off
   the plan's buttons. */

#notices { margin: 0; transform: none; translate: none }

/* Desktop. The news is just above the dock, or at the ending over the foot of the log. */
@media (width >= 70rem), (width >= 52rem) and (height >= 36rem) {
  .toasts { --clear-of-dock: 15rem; --toasts-inset: auto auto var(--clear-of-dock) 0.75rem }
  .framed .toasts { --toasts-inset: auto 0.75rem 3.75rem auto; width: 19.5rem }
  #notices { inset: 0.75rem 0.75rem auto auto; width: 19.5rem }

  /* The dock is taller in a narrow window. */
  @media (width < 70rem) {
    .toasts { --clear-of-dock: 19rem }
  }
}

/* Stacked. The news is at the top of the map, or at the ending over the timeline. */
@media (width < 40rem), (width < 52rem) and (height >= 36rem) {
  .toasts { --toasts-inset: 0.5rem 0.5rem auto 0.5rem }
  .framed .toasts { --toasts-inset: var(--stage-height) 0.5rem auto 0.5rem; width: auto }
  #notices { inset: auto 0.75rem 11.25rem 5.25rem; width: auto }
}

/* Sideways. The news is at the foot of the map, or at the ending over the timeline. */
@media (40rem <= width < 70rem) and (height < 36rem) {
  .toasts { --toasts-inset: auto auto 0.5rem 0.5rem; width: 19.5rem }
  .framed .toasts { --toasts-inset: 0.5rem 0.5rem auto auto; width: 19rem }
  #notices { inset: 0.5rem 0.5rem auto auto; width: 14.5rem }
}
