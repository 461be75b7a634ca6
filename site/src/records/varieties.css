.hint { margin-bottom: 0.6rem; }
label { margin-block: 0.6rem; }
.variety { --emblem-size: 1.8rem; display: flex; align-items: center; gap: 0.5rem; }
.variety span { display: grid; line-height: 1.25; white-space: normal; }
.variety small { color: var(--faint-ink); font-size: 0.78rem; font-weight: 400; }

.fate { padding: 0.1rem 0.55rem; border-radius: 1rem; font-size: 0.8rem; white-space: nowrap; }
.thriving { background: #dcefc8; color: #28551c; }
.spreading { background: #d3ebf0; color: #12556a; }
.fading { background: #fbe6b4; color: #6d4a00; }
.lost { background: #e9e1d6; color: #5d5246; }
