.slip { display: grid; gap: .75rem; padding: 1.5rem; border: 1px dashed var(--input); text-align: center; break-inside: avoid }
.slip > * { max-width: none; margin: 0 }

@media print { header { display: none } }
