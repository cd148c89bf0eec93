.line-form { width: min(26rem, 100vw - 1.5rem); max-width: none }
h2, p { margin: 0 }
input { width: 100%; min-width: 0 }
