.rank { font: italic 1.55rem/1.2 var(--font-heading); color: #5a3f8f; }
