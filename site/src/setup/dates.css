form { max-width: 48rem; }
form > p, footer { margin: 0; }
footer { justify-content: flex-start; padding: 0; border: 0; }
