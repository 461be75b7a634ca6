.villages { margin-top: 0.6rem; }
.later { border-style: dashed; background: none; }
i { display: grid; place-items: center; width: 1.8rem; color: #b97448; }
