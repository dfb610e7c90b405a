.need {
  display: grid;
  grid-template: "about pledges buttons" / 14rem minmax(0, 1fr) auto;
  align-items: start;
  gap: 0.75rem 2rem;
}

.about { grid-area: about; display: grid; justify-items: start; gap: 0.2rem; overflow-wrap: anywhere }
.about h3 { margin: 0; font-size: 1.1rem }
.note { font-style: italic }
.pledges { grid-area: pledges }
.buttons { grid-area: buttons; flex-wrap: nowrap }

@media (max-width: 60rem) {
  .need { grid-template: "about buttons" "pledges pledges" / minmax(0, 1fr) auto; column-gap: 0.5rem }
}
