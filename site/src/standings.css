aside { --gap: 0.75rem }
.rank { display: inline-block; min-width: 1.7rem; border-radius: 1rem; font-weight: 700; line-height: 1.7rem; text-align: center }
.rank-1 { color: #261c00; background: var(--hazard) }
.rank-2 { color: #1e2226; background: #cfd4da }
.rank-3 { color: #2b1503; background: #dfa878 }
.traps li { display: grid; grid-template-columns: 6rem 1fr auto }
.traps progress { width: 100% }
