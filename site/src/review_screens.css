.figures { display: flex; flex-wrap: wrap; gap: 0.5rem 2rem }
.figures > div { flex: none; padding: 0; border: 0 }
