.controls { display: flex; flex-wrap: wrap; align-items: center; gap: 0.75rem; padding: 0.75rem 1rem }
.controls > button { min-height: 2.75rem; touch-action: none; user-select: none; -webkit-user-select: none }
button.held { translate: 0 2px; filter: brightness(1.2) }
kbd { border-color: currentColor; background: none; color: inherit; opacity: 0.6 }
.slider { flex: 1 1 13rem; margin-inline: 0.5rem }
.belting, .belt-choice { display: flex; align-items: center; gap: 0.5rem }
.belting { flex-wrap: wrap }
.segmented button { padding-inline: 0.45rem }

@media (hover: none) { kbd { display: none } }
@media (max-width: 640px) {
  button, .belt-choice, .segmented { flex: 1 }
  .belting { flex: 1 1 auto }
  .belting > button { flex: none }
}
