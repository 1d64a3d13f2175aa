.base { display: flex; flex-wrap: wrap; gap: 0.3rem 0.7rem; align-items: center; }
.base input { width: min(14rem, 100%); }
