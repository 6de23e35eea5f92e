main { max-width: 84rem }
.batch, .claimants { display: grid; gap: 0.25rem; white-space: normal; overflow-wrap: anywhere }
.batch p, .claimants p { margin: 0 }
.batch-buttons { --gap: 0.4rem 0.8rem; justify-content: end; padding-block: 0.4rem }
