form { max-width: 48rem; }
