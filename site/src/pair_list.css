.new-pair { display: flex; flex-flow: row wrap; align-items: start; gap: 0.75rem; max-width: 44rem }
.new-pair > div { display: grid; flex: 1 1 12rem; gap: 0.35rem; margin: 0 }
.new-pair :global(input) { width: 100% }
.new-pair > button { align-self: end; margin: 0 }
.added { overflow-wrap: anywhere }
.added p, .added ul { margin-block: 0 }
