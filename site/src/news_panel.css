.news { background: none; font-size: 0.85rem }
.row { --gap: 0.3rem; font-size: 0.75rem }
