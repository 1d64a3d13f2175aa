.tab-bar { display: flex; flex-wrap: wrap; gap: 0.6rem 1.5rem; align-items: center; justify-content: space-between; }
.sheet { min-height: 24rem; margin: 0; padding: 0; }
