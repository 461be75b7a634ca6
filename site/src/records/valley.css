.villages { margin-top: 0.6rem; }
.villages > li { display: grid; grid-template-columns: minmax(0, 1fr); gap: 0.3rem; padding-block: 0.5rem; }
.later { border-style: dashed; background: none; }

.line { display: flex; align-items: center; gap: 0.6rem; }
.line > span { display: grid; flex: 1; overflow-wrap: anywhere; text-wrap: pretty; }
.orchard small:first-child { color: var(--ink); }
.orchard .spare { color: #28551c; font-weight: 600; }
i { display: grid; place-items: center; width: 1.8rem; color: #b97448; }

.villages .row { --gap: 0.3rem; padding-inline-start: 2.4rem; }
.founder { display: grid; gap: 0; justify-content: start; height: auto; padding-block: 0.3rem; text-align: start; white-space: normal; overflow-wrap: anywhere; }
