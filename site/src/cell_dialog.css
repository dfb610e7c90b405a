.roomy { width: 42rem }
h2:focus { outline: none }
.stats { grid-template-columns: repeat(4, 1fr) }
footer { justify-content: end }
