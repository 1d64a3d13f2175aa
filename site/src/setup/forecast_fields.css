.reading {
  display: grid;
  grid-template-columns: minmax(0, 3fr) minmax(0, 2fr) auto;
  gap: 0.5rem;
  align-items: center;
}

legend { font-weight: 600; }
fieldset { display: grid; gap: 0.6rem; }
form > button { justify-self: start; align-self: start; }
