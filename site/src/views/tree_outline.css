.outline { max-height: min(36rem, 60dvh) }
.name { flex: 1; min-width: 0; overflow: hidden; text-overflow: ellipsis }
.name.adopted { font-weight: 600 }
.amount { min-width: 3.5rem; text-align: end }
