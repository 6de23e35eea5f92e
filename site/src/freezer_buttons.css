.portions-button { display: inline-flex; align-items: stretch; gap: 0.3rem }
select { width: auto; min-height: 0; padding-block: 0.1rem; font-size: 0.85rem }
button { min-width: 4.75rem }
