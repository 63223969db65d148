form { grid-template-columns: minmax(0, 1fr) }
h2, p { margin: 0 }
input { font-family: var(--font-code) }
.asked { min-height: 4rem; font-size: 1.3rem }
p { font-size: 0.95rem }
