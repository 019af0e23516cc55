.kind-choice { flex: 1; min-width: 0 }
.kind-choice select { width: 100% }
