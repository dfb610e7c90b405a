.need {
  display: grid;
  grid-template: "about pledges buttons" / 14rem minmax(0, 1fr) auto;
  align-items: start;
  gap: 0.75rem 2rem;
}

.need > * { margin: 0 }
.about { grid-area: about; display: grid; justify-items: start; gap: 0.2rem; overflow-wrap: anywhere }
.about h3, .about p { margin: 0 }
.about h3 { font-size: 1.1rem }
.about p:last-of-type { margin-bottom: 0.3rem }
.note { font-size: 0.85rem; font-style: italic }
.pledges { grid-area: pledges }
.buttons { grid-area: buttons; flex-wrap: nowrap }

@media (max-width: 60rem) {
  .need { grid-template: "about buttons" "pledges pledges" / minmax(0, 1fr) auto; column-gap: 0.5rem }
}
