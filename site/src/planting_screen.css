.fault { --gap: 0.5rem; padding: 0.875rem 1rem }
.fault select, .fault input { width: 100% }
