.figures { display: flex; flex-wrap: wrap; gap: 0.5rem 2rem }
.figures > div { flex: none; padding: 0; border: 0 }

@media (width < 40rem) {
  .figures { flex: 1 1 100%; justify-content: space-between; column-gap: 0.5rem }
  .figures dt { font-size: 0.75rem }
  .figures dd { font-size: 1.35rem }
}
