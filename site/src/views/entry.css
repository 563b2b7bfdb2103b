label { grid-template-columns: minmax(0, 1fr); }
input { width: 100%; min-width: 0; }
