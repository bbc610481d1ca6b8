.inspector { --gap: 0.75rem }
.inspector > button { justify-self: start; align-self: start }
.inspector > .danger { margin-top: 0.5rem }

input, code, .target { font-family: var(--font-code) }

.slot { display: grid; grid-template-columns: 1fr auto 1fr auto; align-items: center; gap: 0.4rem }
.slot :is(input, .target) { width: 100%; min-width: 0 }
.target span { overflow: hidden; text-overflow: ellipsis; white-space: nowrap }
.slot code { padding: 0; background: none; text-align: end }
