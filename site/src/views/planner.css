.planner { display: flex; align-items: center; gap: 0.4rem }
.summary { flex: 1 }
.primary, .wait { min-width: 6rem }
